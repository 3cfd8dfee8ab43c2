// Investigates an elevator whose position sensor is sometimes served late.
//
// The trip log's mask looks guilty, since it's open the longest, but its level is too low to block
// the sensor. The report points at the mask inside it, which is held while the flash is busy. That
// mask fills the worst delays, but the deadline's groups show that the bus handler is at fault too.
import latency { Deadline, Interrupt, Investigator, Options, Priority }
import ./board { Device, Firmware, Instruction, Routine }

const position_sensor = 0

fn device(
  name: Str,
  priority: Priority,
  period: Int,
  code: [Instruction],
  deadline: Deadline? = none,
) -> Device {
  Device {
    interrupt: Interrupt { name, priority, deadline },
    period,
    handler: Routine { name: "on_{name}", code },
  }
}

fn elevator() -> Firmware {
  code: List<Instruction> = [
    :sleep,
    :work("plan trip", 40),
    :branch(to: 0, percent: 99),
    :mask(2),  // Keeps the buttons' handler out of the trip log.
    :work("format log entry", 90),
    :mask(15),
    :work("start flash write", 20),
    :work("poll flash", 30),
    :branch(to: 7, percent: 95),
    :unmask,
    :work("advance log", 6),
    :unmask,
    :branch(to: 0, percent: 100),
  ]

  Firmware {
    main_loop: Routine { name: "main", code },
    devices: [
      device(
        "position",
        6,
        3_000,
        [:work("read encoder", 8), :work("update floor", 25), :leave],
        deadline: 200,
      ),
      device("motor", 9, 2_000, [:work("read current", 12), :work("set torque", 70), :leave]),
      device("bus", 6, 17_000, [:work("copy byte", 14), :branch(to: 0, percent: 85), :leave]),
      device("buttons", 2, 50_000, [:work("scan panel", 30), :branch(to: 0, percent: 90), :leave]),
    ],
  }
}

fn investigate(firmware: Firmware) -> Investigator {
  board.run(firmware, 20_000_000, Options { delays_kept: 2 })
}

fn main() {
  firmware = elevator()
  investigator = investigate(firmware)
  Console.print(investigator.summary())
  Console.print(investigator.details(position_sensor, board.disassemble(_, firmware)).trim_end())
}
