// Remembers the steps that run while requests wait, in memory that's set aside at the start.
//
// A step is written once, to a small ring, however many requests are waiting. Most waits are over
// and forgotten before the ring comes round. If one still needs a page of steps that's about to be
// overwritten, that page is packed into the pool, where all the excerpts that cover it share it.
// An excerpt lets go of its old pages one at a time, as it takes new ones, so forgetting a long
// delay costs no more than forgetting a short one.
import ./events { Line, max_lines }
import ./packing { Move, Slot, max_step_size, pack, unpack }
import ./pool { Page, Pool, no_page }

const page_size = 256
const ring_pages = 8
const ring_size = ring_pages * page_size

pub type ExcerptId = distinct Int

// Steps and their pages are numbered from the first that the journal was given.
type Position = Int where it >= 0

// Covers the steps from `start` up to `end`.
type Excerpt { pages: List<Page>, start: Position = 0, end: Position? = 0 }

pub type Journal {
  written: Position = 0,
  room_until: Position = ring_size,  // The ring has the `ring_pages` pages that end here.
  recording_lines: u32 = 0,

  // Where each page in the ring will be packed, if an excerpt holds it.
  destinations: [Page; ring_pages] = [no_page; ring_pages],
  destination_count: Size = 0,
  steps_kept: Size,
  pool: Pool,
  excerpts: List<Excerpt>,
  excerpt_by_line: [ExcerptId; max_lines] = [ExcerptId(0); max_lines],
  ring: [Slot; ring_size] = [Slot {}; ring_size],
}

// Each excerpt keeps its first `steps_kept` steps, and only counts the rest.
pub fn Journal.new(excerpt_count: Size, steps_kept: Size) -> Journal {
  // An excerpt may begin partway through a page.
  pages_each = steps_kept.ceil_div(page_size) + 1
  Journal {
    steps_kept,
    pool: Pool(excerpt_count * pages_each + ring_pages, page_size * max_step_size),
    excerpts: List.filled_by(excerpt_count, _ => Excerpt {
      pages: List.filled(pages_each, no_page),
    }),
  }
}

pub fn Journal.is_recording(self) -> Bool { @recording_lines != 0 }

pub spec fn Journal.records(self, line: Line) -> Bool { has_bit32(@recording_lines, line) }

// Starts to record this line's wait, in place of whatever the excerpt had.
pub inline fn Journal.begin(edit self, line: Line, id: ExcerptId) {
  if @recording_lines == 0 and @destination_count == 0 {
    @room_until = @written - @written % page_size + ring_size
  }

  @recording_lines |= u32(1) << line
  @excerpt_by_line[line] = id
  edit excerpt = @excerpts[Int(id)]
  excerpt.start = @written
  excerpt.end = none
}

// Stops recording this line's wait. Its excerpt can't be read again.
pub inline fn Journal.discard(edit self, line: Line) { @recording_lines &= ~(u32(1) << line) }

// Stops recording this line's wait, and keeps its excerpt.
pub fn Journal.keep(edit self, line: Line) {
  @discard(line)
  id = @excerpt_by_line[line]
  @excerpts[Int(id)].end = @written
  oldest = @oldest_page()
  for number in oldest..oldest + ring_pages { @hold_if_needed(id, number) }
}

pub inline fn Journal.add(edit self, move: Move) {
  if not @is_recording() { return }
  if not @has_room() { @make_room() }
  @write(move)
}

pub inline fn Journal.has_room(self) -> Bool { @written < @room_until }

// The same as `add`, without its tests.
pub inline fn Journal.write(edit self, move: Move) {
  proved require @is_recording()
  require @has_room()

  position = @written
  @written = position + 1
  @ring[position & (ring_size - 1)] = move.slot()
}

fn Journal.oldest_page(self) -> Position { @room_until / page_size - ring_pages }

// Takes the oldest page out of the ring.
fn Journal.make_room(edit self) {
  claim @recording_lines == old @recording_lines

  number = @oldest_page()
  for line in 0..@recording_lines.bit_width() {
    if ((@recording_lines >> line) & 1) == 1 { @hold_if_needed(@excerpt_by_line[line], number) }
  }

  @room_until += page_size
  page = replace(edit @destinations[number % ring_pages], no_page)
  if page == no_page { return }
  var bytes = [u8(0); page_size * max_step_size]
  size = pack(@ring.chunk(number % ring_pages, page_size), edit bytes)
  @pool.fill(page, bytes[..size])
  @pool.release(page)
  @destination_count -= 1
}

// Has an excerpt hold this page of the ring, if it keeps any of the page's steps.
fn Journal.hold_if_needed(edit self, id: ExcerptId, number: Position) {
  (start, end) = @kept_by(id)
  if max(start, number * page_size) >= min(end, (number + 1) * page_size) { return }

  edit held = @excerpts[Int(id)].pages[number - start / page_size]
  @pool.release(held)
  edit destination = @destinations[number % ring_pages]
  if destination == no_page {
    destination = @pool.new_page()
    @destination_count += 1
  }

  @pool.hold(destination)
  held = destination
}

fn Journal.kept_by(self, id: ExcerptId) -> (Position, Position) {
  start = @excerpts[Int(id)].start
  (start, start + min(@step_count(id), @steps_kept))
}

// The number of steps that an excerpt covers, whether or not it kept them.
fn Journal.step_count(self, id: ExcerptId) -> Int {
  excerpt = @excerpts[Int(id)]
  (excerpt.end else @written) - excerpt.start
}

// How many steps followed those that an excerpt kept.
pub fn Journal.left_out(self, id: ExcerptId) -> Int { max(@step_count(id) - @steps_kept, 0) }

// Visits the steps that an excerpt kept, and unpacks only a page at a time.
pub inline fn Journal.replay(self, id: ExcerptId, visit: fn(Move)) {
  (start, end) = @kept_by(id)
  var slots = [Slot {}; page_size]
  for position in start..end {
    if position == start or position % page_size == 0 {
      @load(id, position / page_size, edit slots)
    }

    visit(slots[position % page_size].move())
  }
}

fn Journal.load(self, id: ExcerptId, number: Position, edit slots: [Slot]) {
  if number >= @oldest_page() {
    return slots.copy_from(@ring.chunk(number % ring_pages, page_size))
  }

  excerpt = @excerpts[Int(id)]
  unpack(@pool.read(excerpt.pages[number - excerpt.start / page_size]), edit slots) catch _ {
    panic("make_room packed this page")
  }
}
