// Packs steps into bytes. A quick instruction that's near the one before it takes one byte.
//
// A step begins with a number whose low three bits are its form. The rest is an entry's line, or
// else the distance from the last address. Numbers are in LEB128, and distances are zigzagged.
import leb128
import ./events { Address, Cycles, Line, last_cycle, max_lines }

// What a listing needs to know of a step that ran while a request was waiting. A `leave` names the
// handler that it ends, so that steps can be followed backward as well as forward.
pub type Move = instruction(Address, Cycles) | leave(Address, Cycles, Line) | entry(Line)

// A Move that can be stored as two words. `cycles` is negated for a `leave`, whose line is above
// its address. It's 0 for an entry, whose line is in place of its address.
pub data Slot { operands: Int = 0, cycles: Int = 0 }
  where -last_cycle <= cycles <= last_cycle
    and 0 <= operands < max_lines << 32
    and (cycles < 0 or operands < 1 << 32)
    and (cycles != 0 or operands < max_lines)

inline fn Slot.address(self) -> Address { Address(@operands % (1 << 32)) }
inline fn Slot.line_left(self) -> Line { @operands / (1 << 32) }

pub inline fn Move.slot(self) -> Slot {
  claim result.move() == self

  match self {
    :instruction(address, cycles) => Slot { operands: address, cycles }
    :leave(address, cycles, line) => Slot { operands: (line << 32) + address, cycles: -cycles }
    :entry(line) => Slot { operands: line, cycles: 0 }
  }
}

pub fn Slot.move(self) -> Move {
  if @cycles > 0 { return :instruction(@address(), @cycles) }
  if @cycles < 0 { :leave(@address(), -@cycles, @line_left()) } else { :entry(Line(@operands)) }
}

// The forms from 1 up to these are instructions of that many cycles.
const slow_form = 6   // Its cycles follow.
const leave_form = 7  // So do these, and then its line.
const entry_form = 0

// The first number has up to 35 bits, the cycles have up to 62, and a line has 5.
pub const max_step_size = 5 + 9 + 1

// The bytes of these steps, when the last instruction before them was at this address.
pub spec fn packed(slots: [Slot], address: Address) -> [u8] {
  slot = slots.first() else return []
  bytes_of(slot, address)
    + packed(slots[1..], if slot.cycles == 0 { address } else { slot.address() })
}

spec fn bytes_of(slot: Slot, address: Address) -> [u8] {
  leb128.encoding(first_number(slot, address))
    + if slot.cycles < 0 {
      leb128.encoding(-slot.cycles) + leb128.encoding(slot.line_left())
    } else if slot.cycles < slow_form {
      []
    } else {
      leb128.encoding(slot.cycles)
    }
}

spec fn first_number(slot: Slot, address: Address) -> Int {
  claim 0 <= result < 1 << 35

  if slot.cycles == 0 { return Int(slot.address()) * 8 + entry_form }
  form = if slot.cycles < 0 { leave_form } else { min(slot.cycles, slow_form) }
  Int(zigzag(slot.address() -% address)) * 8 + form
}

// Returns the number of bytes that it wrote.
pub fn pack(slots: [Slot], edit bytes: [u8]) -> Size {
  proved require bytes.size >= slots.size * max_step_size
  claim result <= bytes.size and bytes[..result] == packed(slots, 0)

  var at: Size = 0, last_address: Address = 0
  for done, slot in slots {
    invariant at <= done * max_step_size and bytes.size == (old bytes).size
    invariant bytes[..at] + packed(slots[done..], last_address) == packed(slots, 0)

    if slot.cycles == 0 {
      put(edit bytes, edit at, u64(slot.address()) * 8 + entry_form)
      continue
    }

    // Addresses wrap around, so a distance always fits in 32 bits.
    distance = u64(zigzag(slot.address() -% last_address)) * 8
    last_address = slot.address()
    if 0 < slot.cycles < slow_form {
      put(edit bytes, edit at, distance + u64(slot.cycles))
    } else {
      put(edit bytes, edit at, distance + if slot.cycles > 0 { slow_form } else { leave_form })
      put(edit bytes, edit at, u64(slot.cycles.abs()))
      if slot.cycles < 0 { put(edit bytes, edit at, u64(slot.line_left())) }
    }
  }

  at
}

// These bytes aren't what `pack` wrote.
pub data Malformed {}

pub fn unpack(bytes: [u8], edit slots: [Slot]) fails Malformed {
  claim every original: List<Slot> {
    if original.size == slots.size and packed(original, 0).is_prefix_of(bytes) {
      succeeds and slots == original
    }
  }

  var at = 0, address: Address = 0
  for done in 0..slots.size {
    invariant every original: List<Slot> {
      if original.size == slots.size and packed(original, 0).is_prefix_of(bytes) {
        slots[..done] == original[..done]
          and appears_at(bytes, packed(original[done..], address), at)
      }
    }

    slots[done] = take_slot(bytes, edit at, edit address)
  }
}

inline fn take_slot(bytes: [u8], edit at: Int, edit address: Address) -> Slot fails Malformed {
  claim if succeeds {
    0 <= at <= bytes.size
      and address == if result.cycles == 0 { old address } else { result.address() }
  }

  claim every slot: Slot {
    if appears_at(bytes, bytes_of(slot, old address), old at) {
      succeeds and result == slot and at == old at + bytes_of(slot, old address).size
    }
  }

  first = take_number(bytes, edit at)
  rest = u32.of(first / 8) else fail Malformed {}
  form = first % 8
  if form == entry_form {
    return Move.entry(Line.of(rest) else fail Malformed {}).slot()
  }

  address = address +% from_zigzag(rest)
  number = if form < slow_form { form } else { take_number(bytes, edit at) }
  cycles = Cycles.of(number) else fail Malformed {}
  if form != leave_form { return Move.instruction(address, cycles).slot() }
  line = Line.of(take_number(bytes, edit at)) else fail Malformed {}
  Move.leave(address, cycles, line).slot()
}

inline fn zigzag(distance: u32) -> u32 {
  claim from_zigzag(result) == distance

  (distance <<% 1) ^ (0 -% (distance >> 31))
}

inline fn from_zigzag(number: u32) -> u32 { (number >> 1) ^ (0 -% (number & 1)) }

spec fn most_bytes(number: Int) -> Int {
  if number < 1 << 7 { 1 } else if number < 1 << 35 { 5 } else { 9 }
}

// leb128.put appends to a List, which may allocate.
inline fn put(edit bytes: [u8], edit at: Size, number: u64) {
  proved require number < 1 << 63 and at + most_bytes(number) <= bytes.size
  claim at <= old at + most_bytes(number)
  claim bytes[..at] == (old bytes)[..old at] + leb128.encoding(number)

  var rest = number
  while rest >= 128 {
    decreases rest

    spec most = most_bytes(number)

    // What's left fits in the bytes that are left, at seven bits each.
    invariant 0 <= at - old at < most and rest < 1 << (7 * (most - (at - old at)))

    // What's written and what's left make up the form that leb128.read expects.
    invariant bytes[..at] + leb128.encoding(rest) == (old bytes)[..old at] + leb128.encoding(number)

    bytes[at] = u8(rest % 128 + 128)
    at += 1
    rest /= 128
  }

  bytes[at] = u8(rest)
  at += 1
}

inline fn take_number(bytes: [u8], edit at: Int) -> Int fails Malformed {
  claim if succeeds { 0 <= at <= bytes.size and result >= 0 }
  claim every number: Int {
    if number >= 0 and appears_at(bytes, leb128.encoding(number), old at) {
      succeeds and result == number and at == old at + leb128.encoding(number).size
    }
  }

  number = leb128.read(bytes, edit at) else fail Malformed {}
  Int.of(number) else fail Malformed {}
}
