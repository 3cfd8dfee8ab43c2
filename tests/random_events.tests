// Draws the next event of a random run.
import latency { Address, Event }
import random { Rng }
import ./model { Model }

// Any event at all, whether or not it's possible now. There are few addresses, so that they repeat.
pub fn random_event(edit rng: Rng, plain: Model) -> Event {
  if plain.due() is some(due) and rng.chance(0.6) { return :enter(due) }
  address = Address(4 * rng.below(6))
  cycles = 1 + rng.below(if rng.chance(0.1) { 300 } else { 3 })
  line = rng.below(min(plain.priorities.size + 1, 32))
  match rng.below(22) {
    0..=2 => :request(line, plain.now - rng.below(plain.now - plain.last_step_start() + 1))
    3 => :request(line, plain.now + 1 - rng.below(6))
    4..=6 => :mask(address, cycles, rng.below(16))
    7..=10 => :unmask(address, cycles)
    11..=15 => :leave(address, cycles)
    16 => :enter(line)
    17 => :sleep(address, cycles)
    else => :execute(address, cycles)
  }
}

// Requests come so often here that a blockage has many runs of each handler. The steps are short,
// so that suspects often tie.
pub fn stormy_event(edit rng: Rng, plain: Model) -> Event {
  if plain.due() is some(due) and rng.chance(0.8) { return :enter(due) }
  (address, cycles) = (Address(4 * rng.below(3)), 1 + rng.below(3))
  match rng.below(12) {
    0..=3 => :request(rng.below(plain.priorities.size), plain.now - rng.below(2))
    4 => :mask(address, cycles, rng.below(7))
    5 | 6 => :unmask(address, cycles)
    7 => :execute(address, cycles * cycles)
    else => :leave(address, cycles)
  }
}
