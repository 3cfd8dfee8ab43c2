// Packs steps into bytes. A quick instruction that's near the one before it takes one byte.
//
// A step begins with a number whose low three bits are its form. The rest is an entry's line, or
// else the distance from the last address. Numbers are in LEB128, and distances are zigzagged.
import cost
import leb128
import ./events { Address, Cycles, Line }

// What a listing needs to know of a step that ran while a request was waiting.
pub type Move = instruction(Address, Cycles) | leave(Address, Cycles) | entry(Line)

// A Move that can be stored without any work. `cycles` is negated for a `leave`, and is 0 for an
// entry, whose line is in place of its address.
pub data Slot { address: Address = 0, cycles: Int = 0 }

pub inline fn Move.slot(self) -> Slot {
  match self {
    :instruction(address, cycles) => Slot { address, cycles }
    :leave(address, cycles) => Slot { address, cycles: -cycles }
    :entry(line) => Slot { address: Address(line), cycles: 0 }
  }
}

pub fn Slot.move(self) -> Move {
  if @cycles > 0 { return :instruction(@address, @cycles) }
  if @cycles < 0 { :leave(@address, -@cycles) } else { :entry(Line(@address)) }
}

// The forms from 1 up to these are instructions of that many cycles.
const slow_form = 6   // Its cycles follow.
const leave_form = 7  // So do these.
const entry_form = 0

// The first number has up to 35 bits, and the cycles have up to 62.
pub const max_step_size = 5 + 9

// Returns the number of bytes that it wrote.
pub fn pack(slots: [Slot], edit bytes: [u8]) -> Size {
  claim cost.steps() <= 19 * slots.size

  var at: Size = 0, last_address: Address = 0
  for slot in slots {
    if slot.cycles == 0 {
      put(edit bytes, edit at, u64(slot.address) * 8 + entry_form)
      continue
    }

    // Addresses wrap around, so a distance always fits in 32 bits.
    distance = u64(zigzag(slot.address -% last_address)) * 8
    last_address = slot.address
    if 0 < slot.cycles < slow_form {
      put(edit bytes, edit at, distance + u64(slot.cycles))
    } else {
      put(edit bytes, edit at, distance + if slot.cycles > 0 { slow_form } else { leave_form })
      put(edit bytes, edit at, u64(slot.cycles.abs()))
    }
  }

  at
}

// These bytes aren't what `pack` wrote.
pub data Malformed {}

pub fn unpack(bytes: [u8], edit slots: [Slot]) fails Malformed {
  var at = 0, address: Address = 0
  for edit slot in slots {
    first = take_number(bytes, edit at)
    rest = u32.of(first / 8) else fail Malformed {}
    form = first % 8
    if form == entry_form {
      slot = Move.entry(Line.of(rest) else fail Malformed {}).slot()
      continue
    }

    address = address +% from_zigzag(rest)
    number = if form < slow_form { form } else { take_number(bytes, edit at) }
    cycles = Cycles.of(number) else fail Malformed {}
    slot = Slot { address, cycles: if form == leave_form { -cycles } else { cycles } }
  }
}

inline fn zigzag(distance: u32) -> u32 { (distance <<% 1) ^ (0 -% (distance >> 31)) }
inline fn from_zigzag(number: u32) -> u32 { (number >> 1) ^ (0 -% (number & 1)) }

// leb128.put appends to a List, which may allocate.
inline fn put(edit bytes: [u8], edit at: Size, number: u64) {
  claim cost.steps() <= 9

  var rest = number
  while rest >= 128 {
    decreases rest
    invariant cost.steps() <= at - old at <= 9 and rest < 1 << (64 - 7 * (at - old at))

    bytes[at] = u8(rest % 128 + 128)
    at += 1
    rest /= 128
  }

  bytes[at] = u8(rest)
  at += 1
}

inline fn take_number(bytes: [u8], edit at: Int) -> Int fails Malformed {
  number = leb128.read(bytes, edit at) else fail Malformed {}
  Int.of(number) else fail Malformed {}
}
