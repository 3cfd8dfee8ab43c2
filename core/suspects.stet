// Packs a Cause into one word, which is quicker to store and compare.
import ./controller { Mask }
import ./delay { Cause }
import ./events { Address, Level, Line, max_lines }
import ./wiring { LineCount }

// From the lowest bit, it has 32 for an address or a line, 4 for a mask's level, and 2 for the
// case.
pub type Suspect = Int where 0 <= it < 1 << 38

// It names no line but one of these.
pub spec fn is_among(culprit: Suspect, line_count: LineCount) -> Bool {
  culprit < 2 << 36 or culprit % (1 << 32) < line_count
}

pub inline fn suspect(cause: Cause) -> Suspect {
  match cause {
    :instruction(address) => address
    :mask(mask) => (1 << 36) + (mask.level << 32) + mask.address
    :handler(line) => (2 << 36) + line
    :entry(line) => (3 << 36) + line
  }
}

pub fn cause_of(culprit: Suspect) -> Cause {
  proved require is_among(culprit, max_lines)

  id = culprit % (1 << 32)
  match culprit >> 36 {
    0 => :instruction(Address(id))
    1 => :mask(Mask { address: Address(id), level: Level((culprit >> 32) % 16) })
    2 => :handler(Line(id))
    else => :entry(Line(id))
  }
}
