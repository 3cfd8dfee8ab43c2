// Times 20 million events of a loop over two routines, and checks that each of its instructions is
// kept as a blockage of all 32 lines. The first routine is at address 0.
import latency { Address, BlockageCount, Event, Interrupt, Investigator, Options, max_lines }

const event_count = 20_000_000

type RoutineSize = Int where 1 <= it <= event_count / 2

fn routine(first: Address, size: RoutineSize) -> List<Event> {
  List.filled_by(size, at => Event.execute(first +% Address(4 * at), 2))
}

fn keeps_each_step(investigator: Investigator, lap: [Event]) -> Bool {
  for line in 0..max_lines {
    blockages = investigator.longest_blockages(line)
    if blockages.size != lap.size or blockages.any(each => each.cycles != 2) { return false }
  }

  true
}

fn time_loop(kept: BlockageCount, lap: [Event]) -> Bool {
  interrupts =
    List.filled_by(max_lines, line => Interrupt { name: "irq{line}", priority: 1 + line % 15 })
  var investigator = Investigator(interrupts, Options { blockages_kept: kept })
  start = Clock.monotonic()
  for _ in 0..event_count.ceil_div(lap.size) {
    for event in lap { investigator.observe(event) }
  }

  nanoseconds = (Clock.monotonic() - start).float_seconds() * 1e9 / F64(event_count)
  Console.print("{nanoseconds.to_fixed(1)} ns an event")
  keeps_each_step(investigator, lap)
}

fn main() -> u8 {
  numbers = Env.args().map(arg => arg.to_int() else -1)
  if numbers is [room, count, address]
      and BlockageCount.of(room) is some(kept)
      and RoutineSize.of(count) is some(size)
      and Address.of(address) is some(second) {
    if time_loop(kept, routine(0, size) + routine(second, size)) { return 0 }
    Log.line("not every instruction was kept")
    return 1
  }

  Log.line("usage: loop BLOCKAGES_KEPT INSTRUCTIONS_IN_A_ROUTINE SECOND_ROUTINE_ADDRESS")
  2
}
