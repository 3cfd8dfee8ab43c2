// A soak run of an elevator controller's firmware, on a simulator that gives one event at a time
// and asks after every step which interrupt is due. Its arguments are how many million steps to
// run, and optionally a deadline for every line. It prints the summary and every interrupt's
// details, and logs how long they took.
import latency { Address, Deadline, Event, Interrupt, Investigator, Level, Line }
import random { Rng }

const line_count = 24
const timer_count = 18  // The other lines are raised by bursts on the bus.

// The main loop comes first, then each handler's loop, and then the one that polls the flash.
const main_size = 3000
const handler_size = 40
const flash_poll = main_size + line_count * handler_size
const code_size = flash_poll + 6

type Ending = mask | unmask | sleep | leave

// Some ordinary instructions, and the one that ends them.
data Passage { instructions: Int, ending: Ending, level: Level = 0, is_flash_wait: Bool = false }

// Where the firmware is in a loop, and how many ordinary instructions its passage has left.
data Place { at: Size, first: Size, end: Size, left: Int = 0 }

type Board {
  rng: Rng = random.new(1),
  cycles_at: List<u8> = [],
  place: Place = Place { at: 0, first: 0, end: main_size },
  interrupted: List<Place> = [],
  passages: List<Passage> = [],                                // The last is being run.
  requests_at: [Int; timer_count + 1] = [0; timer_count + 1],  // Each timer's next, and the bus's.
  next_request_at: Int = 0,
  burst_left: Int = 0,
}

fn Board.new() -> Board {
  var board = Board {}
  for _ in 0..code_size { board.cycles_at.push(u8(board.rng.between(1, 4))) }
  for source in 0..=timer_count { board.requests_at[source] = period_of(source) }
  board.next_request_at = period_of(0)
  board.resume()
  board
}

fn period_of(timer: Int) -> Int { 9_001 + 4_003 * timer }

inline fn Board.next_step(edit self, now: Int) -> Event {
  at = @place.at
  @place.at = if at + 1 == @place.end { @place.first } else { at + 1 }
  if @place.left == 0 { return @end_passage(at, now) }
  @place.left -= 1
  :execute(address_of(at), @cycles_at[at])
}

fn address_of(at: Size) -> Address { Address(0x0800_0000 + 4 * at) }

fn Board.end_passage(edit self, at: Size, now: Int) -> Event {
  passage = @passages.pop() else panic("a passage is always being run")
  if passage.is_flash_wait or passage.ending is :leave {
    @place = @interrupted.pop() else panic("something was interrupted")
  }

  if passage.ending is not :leave { @resume() }
  (address, cycles) = (address_of(at), @cycles_at[at])
  match passage.ending {
    :mask => :mask(address, cycles, passage.level)
    :unmask => :unmask(address, cycles)
    :sleep => :sleep(address, @next_request_at - now)
    :leave => :leave(address, cycles)
  }
}

fn Board.resume(edit self) {
  if @passages.is_empty() { @plan_main() }
  passage = @passages[@passages.size - 1]
  if passage.is_flash_wait { @jump_to(flash_poll, code_size) }
  @place.left = passage.instructions
}

fn Board.jump_to(edit self, first: Size, end: Size) {
  @interrupted.push(@place)
  @place = Place { at: first, first, end }
}

// Passages are planned from the last to the first.
fn Board.plan_main(edit self) {
  open = @rng.between(100, 500)
  match @rng.below(2200) {
    0 => {
      wait = @rng.between(2_000, 20_000)
      @passages.push(Passage { instructions: wait, ending: :unmask, is_flash_wait: true })
      @passages.push(Passage { instructions: open, ending: :mask, level: 8 })
    }
    1..=40 => @passages.push(Passage { instructions: open, ending: :sleep })
    else => @plan_masked_section(open, depth: [1, 1, 1, 2, 2, 3][@rng.below(6)])
  }
}

fn Board.plan_masked_section(edit self, open: Int, depth: Int) {
  each_part = @rng.between(5, 60) / (2 * depth - 1)
  for _ in 0..depth {
    @passages.push(Passage { instructions: each_part, ending: :unmask })
  }

  for outer in reverse 0..depth {
    instructions = if outer == 0 { open } else { each_part }
    @passages.push(Passage { instructions, ending: :mask, level: @rng.between(1, 8) })
  }
}

fn Board.enter(edit self, line: Line) -> Event {
  first = main_size + line * handler_size
  @jump_to(first, first + handler_size)
  half = @rng.between(10, 150)
  if @rng.below(4) == 0 {
    @passages.push(Passage { instructions: half, ending: :leave })
    @plan_masked_section(half, depth: 1)
  } else {
    @passages.push(Passage { instructions: 2 * half, ending: :leave })
  }

  @resume()
  :enter(line)
}

fn Board.next_request(edit self) -> Event {
  at = @next_request_at
  source = @requests_at.find(at) else panic("one of them is next")
  var line = source
  if source < timer_count {
    @requests_at[source] += period_of(source)
  } else {
    line = @rng.between(timer_count, line_count - 1)
    @burst_left = if @burst_left == 0 { @rng.between(1, 5) } else { @burst_left - 1 }
    @requests_at[source] += @rng.between(20, if @burst_left == 0 { 40_000 } else { 400 })
  }

  @next_request_at = @requests_at.min() else panic("there are timers")
  :request(line, at)
}

fn soak(steps: Int, deadline: Deadline?) -> Investigator {
  var investigator = Investigator(List.filled_by(line_count, line => Interrupt {
    name: if line < timer_count { "timer{line}" } else { "bus{line - timer_count}" },
    priority: 1 + line % 8,
    deadline,
  }))

  var board = Board()
  for _ in 0..steps {
    step = if investigator.due() is some(line) {
      board.enter(line)
    } else {
      board.next_step(investigator.now())
    }

    investigator.observe(step)
    while board.next_request_at <= investigator.now() { investigator.observe(board.next_request()) }
  }

  investigator
}

fn main() -> u8 {
  args = Env.args()
  millions = args.first()?.to_int() else -1
  deadline = if args is [_, cycles] { Deadline.of(cycles.to_int() else 0) } else { none }
  if not (0 <= millions <= 1_000_000) or (args.size > 1 and deadline is none) {
    Log.line("usage: soak MILLIONS_OF_STEPS [DEADLINE]")
    return 2
  }

  start = Clock.monotonic()
  investigator = soak(millions * 1_000_000, deadline)
  end = Clock.monotonic()
  Console.print(investigator.summary())
  for line in 0..line_count { Console.print(investigator.details(line)) }
  Log.line("the run took {end - start}, and the reports {Clock.monotonic() - end}")
  0
}
