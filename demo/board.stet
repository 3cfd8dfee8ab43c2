// A tiny simulator, which shows how to connect one to an Investigator.
import latency { Address, Cycles, Event, Interrupt, Investigator, Level, Line, Options }
import random { Rng }

pub type Instruction =
  | work(name: Text, cycles: Cycles)
  | mask(Level)
  | unmask
  // Goes to a position in the same routine, this many times in a hundred.
  | branch(to: Size, percent: Int)
  | sleep
  | leave

pub data Routine { name: Text, code: List<Instruction> }

// It raises its line every `period` cycles, give or take a tenth.
pub data Device { interrupt: Interrupt, period: Cycles, handler: Routine }

pub data Firmware { main_loop: Routine, devices: List<Device> }

// The main loop is at address 0, and the handlers follow in the order of their lines.
const routine_spacing = 0x100

fn Firmware.routine_at(self, address: Address) -> read Routine {
  index = Int(address) / routine_spacing
  if index == 0 { @main_loop } else { @devices[index - 1].handler }
}

pub fn disassemble(address: Address, firmware: Firmware) -> Text {
  routine = firmware.routine_at(address)
  offset = address % routine_spacing
  instruction = routine.code[offset]
  "{routine.name}+{offset} ({if instruction is :work(name, _) { name[..] } else { instruction.name }})"
}

type Board {
  firmware: Firmware,
  rng: Rng,
  next_requests: List<Int>,
  program_counter: Address = 0,
  return_addresses: List<Address> = [],
}

pub fn run(firmware: Firmware, cycles: Int, options: Options = Options {}) -> Investigator {
  var investigator = Investigator(firmware.devices.map(device => device.interrupt), options)
  next_requests = firmware.devices.map(device => Int(device.period))
  var board = Board { firmware, rng: random.new(1), next_requests }

  while investigator.now() < cycles {
    // Report a step, and then the requests that arrived during it.
    step = if investigator.due() is some(line) {
      board.enter(line)
    } else {
      board.execute(investigator.now())
    }

    investigator.observe(step)
    while board.next_request(investigator.now()) is some(request) { investigator.observe(request) }
  }

  investigator
}

fn Board.enter(edit self, line: Line) -> Event {
  @return_addresses.push(@program_counter)
  @program_counter = Address((line + 1) * routine_spacing)
  :enter(line)
}

fn Board.execute(edit self, now: Int) -> Event {
  address = @program_counter
  offset = address % routine_spacing
  @program_counter += 1

  match @firmware.routine_at(address).code[offset] {
    :work(_, cycles) => :execute(address, cycles)
    :mask(level) => :mask(address, 1, level)
    :unmask => :unmask(address, 1)
    :branch(to, percent) => {
      if @rng.below(100) < percent { @program_counter = address - offset + Address(to) }
      :execute(address, 2)
    }
    :sleep =>
      :sleep(address, (@next_requests.min() else panic("no device can end the sleep")) - now)
    :leave => {
      @program_counter = @return_addresses.pop() else panic("the main loop can't return")
      :leave(address, 10)
    }
  }
}

fn Board.next_request(edit self, now: Int) -> Event? {
  line = try @next_requests.find_where(at => at <= now)
  at = @next_requests[line]
  period = @firmware.devices[line].period
  @next_requests[line] += period - period / 10 + @rng.below(period / 5 + 1)
  :request(line, at)
}
