// Remembers the steps that run while requests wait, in memory that's set aside at the start.
//
// A step is written once, to a small ring, however many requests are waiting. Most waits are over
// and forgotten before the ring comes round. If one still needs a page of steps that's about to be
// overwritten, that page is packed into the pool, where all the excerpts that cover it share it.
// An excerpt lets go of its old pages one at a time, as it takes new ones, so forgetting a long
// delay costs no more than forgetting a short one.
//
// An excerpt keeps its first steps, its head, and its last, its tail. While it's being recorded,
// its tail is always in the ring, so the steps between the two are never packed for it.
part proofs/journal

import ./events { Line, last_cycle, max_lines }
import ./packing { Move, Slot, max_step_size, pack, packed, unpack }
import ./pool { Page, Pool, no_page }

const page_size = 256
const ring_pages = 8
const ring_size = ring_pages * page_size

// A tail has no more steps than this. It has to fit in the ring, beside the page being written.
const max_tail = 1024

// The pool's blocks for more pages than this wouldn't fit in a List.
const max_holds = 1 << 43

pub type ExcerptId = distinct Int

// Steps and their pages are numbered from the first that the journal was given.
type Position = Int where it >= 0

// Covers the steps from `start` up to `end`. `pages` has places for its head, and then its tail.
type Excerpt { pages: List<Page>, start: Position = 0, end: Position? = 0 }

type Side = head | tail

// The steps that one side of an excerpt keeps, and the place for the first of their pages.
type Span { start: Position, end: Position, first_place: Size }

pub type Journal {
  pub readonly written: Position = 0,
  room_until: Position = ring_size,  // The ring has the `ring_pages` pages that end here.
  recording_lines: u32 = 0,

  // Where each page in the ring will be packed, if an excerpt holds it.
  destinations: [Page; ring_pages] = [no_page; ring_pages],
  destination_count: Size = 0,
  pub readonly steps_kept: Size,
  pool: Pool,
  excerpts: List<Excerpt>,
  excerpt_by_line: [ExcerptId; max_lines] = [ExcerptId(0); max_lines],
  ring: [Slot; ring_size] = [Slot {}; ring_size],
  slots: ProofOnly<List<Slot>> = proof_only([]),  // Every step that was written.
}
  claim every pub method { @is_valid() and @steps_kept == old @steps_kept }
  claim every pub method { @excerpt_count() == (old self).excerpt_count() }

pub spec fn Journal.excerpt_count(self) -> Int { @excerpts.size }
pub spec fn Journal.records(self, line: Line) -> Bool { has_bit32(@recording_lines, line) }
pub spec fn Journal.excerpt_of(self, line: Line) -> Int { Int(@excerpt_by_line[line]) }

pub spec fn Journal.is_kept(self, id: Int) -> Bool {
  @excerpts.get(id) is some(excerpt) and excerpt.end is not none
}

pub spec fn Journal.can_read(self, id: Int) -> Bool {
  @is_kept(id) or any line in 0..max_lines { @records(line) and @excerpt_of(line) == id }
}

// The steps that an excerpt covers, whether or not it kept them.
pub spec fn Journal.steps_of(self, id: Int) -> [Slot] {
  excerpt = @excerpts.get(id) else return []
  end = excerpt.end else @written
  if excerpt.start <= end <= @slots.size { @slots[excerpt.start..end] } else { [] }
}

// Nothing has changed but this line's recording, and this excerpt.
pub spec fn Journal.leaves_others(self, before: Journal, line: Line, id: Int) -> Bool {
  @written == before.written
    and (every other in 0..max_lines {
      other == line
        or (@records(other), @excerpt_of(other))
          == (before.records(other), before.excerpt_of(other))
    })
    and every other in 0..@excerpt_count() {
      other == id
        or (@is_kept(other) == before.is_kept(other) and @steps_of(other) == before.steps_of(other))
    }
}

// Each excerpt that's being recorded has gained this step, and those that are kept are as they
// were.
pub spec fn Journal.has_added(self, before: Journal, move: Move) -> Bool {
  @written <= before.written + 1
    and (every line in 0..max_lines {
      (@records(line), @excerpt_of(line)) == (before.records(line), before.excerpt_of(line))
        and if @records(line) {
          @steps_of(@excerpt_of(line)) == before.steps_of(@excerpt_of(line)) + [move.slot()]
        }
    })
    and every id in 0..@excerpt_count() {
      if before.is_kept(id) { @is_kept(id) and @steps_of(id) == before.steps_of(id) }
    }
}

pub fn tail_size(steps_kept: Size) -> Size { min(steps_kept, max_tail) }

// The steps may begin partway through a page.
fn pages_for(steps: Size) -> Size {
  if steps == 0 { 0 } else { steps.ceil_div(page_size) + 1 }
}

// Each excerpt keeps its first `steps_kept` steps and its last `tail_size(steps_kept)`, and only
// counts any between them.
pub fn Journal.new(excerpt_count: Size, steps_kept: Size) -> Journal {
  claim result.is_valid() and result.written == 0 and not result.is_recording()
  claim result.excerpt_count() == excerpt_count and result.steps_kept == steps_kept

  pages_each = pages_for(steps_kept) + pages_for(tail_size(steps_kept))
  if pages_each > 0 and excerpt_count > max_holds / pages_each {
    panic("no machine has room for these listings")
  }

  excerpts = List.filled_by(excerpt_count, _ => Excerpt { pages: List.filled(pages_each, no_page) })
  proof sum_bounds(excerpts, excerpt => excerpt.pages.size, pages_each, pages_each)
  Journal {
    steps_kept,
    pool: Pool(excerpt_count * pages_each + ring_pages, page_size * max_step_size),
    excerpts,
  }
}

pub fn Journal.is_recording(self) -> Bool { @recording_lines != 0 }

// Starts to record this line's wait, in place of whatever the excerpt had.
pub inline fn Journal.begin(edit self, line: Line, id: ExcerptId) {
  proved require @is_valid() and 0 <= Int(id) < @excerpt_count()
  proved require every other in 0..max_lines {
    if @records(other) { @excerpt_of(other) != Int(id) }
  }

  claim @records(line) and @excerpt_of(line) == Int(id) and @steps_of(Int(id)) == []
  claim @leaves_others(old self, line, Int(id))

  if @recording_lines == 0 and @destination_count == 0 {
    @room_until = @written - @written % page_size + ring_size
  }

  @recording_lines |= u32(1) << line
  @excerpt_by_line[line] = id
  edit excerpt = @excerpts[Int(id)]
  excerpt.start = @written
  excerpt.end = none
}

// Stops recording this line's wait. Its excerpt can't be read again.
pub inline fn Journal.discard(edit self, line: Line) {
  proved require @is_valid()
  claim not @records(line) and @leaves_others(old self, line, @excerpt_of(line))
  claim @excerpt_of(line) == (old self).excerpt_of(line)

  @recording_lines &= ~(u32(1) << line)
}

// Stops recording this line's wait, and keeps its excerpt.
pub fn Journal.keep(edit self, line: Line) {
  spec kept = (old self).excerpt_of(line)
  proved require @is_valid() and @records(line)
  claim not @records(line) and @leaves_others(old self, line, kept)
  claim @is_kept(kept) and @steps_of(kept) == (old self).steps_of(kept)

  id = @excerpt_by_line[line]
  oldest = @oldest_page()
  for age in 0..ring_pages {
    invariant @is_valid() and @has_only_held(old self)
    invariant @holds_ring_pages(@excerpts[kept], :head, age)
    invariant @holds_ring_pages(@excerpts[kept], :tail, age)

    @hold_if_needed(id, :head, oldest + age)
    @hold_if_needed(id, :tail, oldest + age)
  }

  @discard(line)
  @excerpts[Int(id)].end = @written
}

pub inline fn Journal.add(edit self, move: Move) {
  proved require @is_valid() and @written < last_cycle
  claim @has_added(old self, move)

  if not @is_recording() { return }
  if not @has_room() { @make_room() }
  @write(move)
}

pub inline fn Journal.has_room(self) -> Bool { @written < @room_until }

// The same as `add`, without its tests.
pub inline fn Journal.write(edit self, move: Move) {
  require @has_room()
  proved require @is_valid() and @written < last_cycle and @is_recording()
  claim @has_added(old self, move)

  position = @written
  @written = position + 1
  @ring[position & (ring_size - 1)] = move.slot()
  proof full_pages_stay(@slots, move.slot())
  @slots = proof_only(@slots + [move.slot()])
}

fn Journal.oldest_page(self) -> Position {
  proved require @room_until >= ring_size

  @room_until / page_size - ring_pages
}

// Takes the oldest page out of the ring.
fn Journal.make_room(edit self) {
  proved require @is_valid() and not @has_room()
  claim @is_valid() and @has_room() and @written == old @written and @steps_kept == old @steps_kept
  claim @recording_lines == old @recording_lines and @excerpt_by_line == old @excerpt_by_line
  claim @excerpt_count() == (old self).excerpt_count()
  claim every id in 0..@excerpt_count() {
    @is_kept(id) == (old self).is_kept(id) and @steps_of(id) == (old self).steps_of(id)
  }

  number = @oldest_page()
  for line in 0..@recording_lines.bit_width() {
    // Only heads have to hold the page, since no tail that's being recorded reaches back to it.
    invariant every done in 0..line {
      if @records(done) { @holds_ring_pages(@excerpts[@excerpt_of(done)], :head, 1) }
    }

    if ((@recording_lines >> line) & 1) == 1 {
      @hold_if_needed(@excerpt_by_line[line], :head, number)
    }
  }

  @pack_oldest_page()
}

inline fn Journal.pack_oldest_page(edit self) {
  proved require @is_valid() and not @has_room()
  proved require every line in 0..max_lines {
    if @records(line) { @holds_ring_pages(@excerpts[@excerpt_of(line)], :head, 1) }
  }

  claim @is_valid()

  number = @oldest_page()
  @room_until += page_size
  page = replace(edit @destinations[number % ring_pages], no_page)
  if page == no_page { return }
  var bytes = [u8(0); page_size * max_step_size]
  size = pack(@ring.chunk(number % ring_pages, page_size), edit bytes)
  prove bytes[..size] == packed_page(@slots, number)
  @pool.fill(page, bytes[..size])
  @pool.release(page)
  @destination_count -= 1
  prove @counts_holds()
  proof every_hold_counts(@excerpts)
  prove every excerpt in @excerpts {
    every held in excerpt.pages { held == no_page or @pool.holders(held) > 0 }
  }
}

// Has an excerpt hold this page of the ring, if this side keeps any of the page's steps.
fn Journal.hold_if_needed(edit self, id: ExcerptId, side: Side, number: Position) {
  spec before = (old @excerpts)[Int(id)]
  proved require @is_valid() and 0 <= Int(id) < @excerpts.size and before.end is none
  proved require @room_until - ring_size <= number * page_size < @room_until
  claim @is_valid() and @has_only_held(old self)
  claim every other, excerpt in @excerpts { other == Int(id) or excerpt == (old @excerpts)[other] }
  claim every at, page in @excerpts[Int(id)].pages {
    if @span(before, side).number_at(at) == number and @span(before, side).needs(number) {
      page != no_page and page == @destinations[number % ring_pages]
    } else {
      before.pages.get(at) == page
    }
  }

  span = @span(@excerpts[Int(id)], side)
  if max(span.start, number * page_size) >= min(span.end, (number + 1) * page_size) { return }
  page = @destination_for(number)
  at = span.place_of(number)
  proof holds_fit(@excerpts.without(Int(id)))
  prove before.pages[at] == no_page or holds_on(before.pages[at], @excerpts) > 0
  spec unreleased = @pool
  prove @pool.holders(page) > Int(before.pages[at] == page)
  prove in_use(before.pages) < before.pages.size + Int(before.pages[at] != no_page)
  prove @pool.hold_count() < @pool.limits.holds + Int(before.pages[at] != no_page)
  @pool.release(@excerpts[Int(id)].pages[at])
  @pool.hold(page)
  @excerpts[Int(id)].pages[at] = page
  prove @counts_holds()
  proof every_hold_counts(@excerpts)
  prove every excerpt in @excerpts {
    every held in excerpt.pages { held == no_page or @pool.holders(held) > 0 }
  }

  prove every excerpt in @excerpts {
    every held in excerpt.pages {
      held == no_page or @pool.contents(held) == unreleased.contents(held)
    }
  }
}

inline fn Journal.destination_for(edit self, number: Position) -> Page {
  proved require @is_valid()
  claim @is_valid() and @has_only_held(old self) and @excerpts == old @excerpts
  claim result != no_page and result == @destinations[number % ring_pages]

  if @destinations[number % ring_pages] == no_page {
    proof holds_fit(@excerpts)
    prove every excerpt in @excerpts {
      every held in excerpt.pages { held == no_page or @pool.holders(held) > 0 }
    }

    @destinations[number % ring_pages] = @pool.new_page()
    @destination_count += 1
  }

  @destinations[number % ring_pages]
}

// A tail leaves out any steps that the head has.
inline fn Journal.span(self, excerpt: Excerpt, side: Side) -> Span {
  (start, end) = (excerpt.start, excerpt.end else @written)
  head_end = start + min(end - start, @steps_kept)
  match side {
    :head => Span { start, end: head_end, first_place: 0 }
    :tail => Span {
      start: max(head_end, end - tail_size(@steps_kept)),
      end,
      first_place: pages_for(@steps_kept),
    }
  }
}

fn Span.place_of(self, number: Position) -> Int {
  proved require @needs(number)

  @first_place + number - @start / page_size
}

// The number of steps that an excerpt covers, whether or not it kept them.
pub fn Journal.step_count(self, id: ExcerptId) -> Int {
  proved require @is_valid() and 0 <= Int(id) < @excerpt_count()
  claim result == @steps_of(Int(id)).size

  excerpt = @excerpts[Int(id)]
  (excerpt.end else @written) - excerpt.start
}

// The last page that was unpacked, so that reading an excerpt in order unpacks each only once.
pub type OpenPage { number: Int = -1, slots: [Slot; page_size] = [Slot {}; page_size] }

pub fn OpenPage.new() -> OpenPage {
  claim every journal: Journal { result.is_from(journal) }

  OpenPage {}
}

pub spec fn OpenPage.is_from(self, journal: Journal) -> Bool {
  @number < 0 or @slots == page_of(journal.slots, @number)
}

// One of the steps that an excerpt kept.
pub inline fn Journal.step(self, id: ExcerptId, index: Int, edit page: OpenPage) -> Move {
  proved require @is_valid() and @can_read(Int(id)) and page.is_from(self)
  spec count = @steps_of(Int(id)).size
  proved require 0 <= index < count
  proved require index < @steps_kept or index >= count - tail_size(@steps_kept)
  claim result == @steps_of(Int(id))[index].move() and page.is_from(self)

  position = @excerpts[Int(id)].start + index
  if position >= @room_until - ring_size { return @ring[position % ring_size].move() }
  side: Side = if index < @steps_kept { :head } else { :tail }
  if position / page_size != page.number { @open(id, side, position / page_size, edit page) }
  page.slots[position % page_size].move()
}

fn Journal.open(self, id: ExcerptId, side: Side, number: Position, edit page: OpenPage) {
  proved require @is_valid() and @can_read(Int(id))
  proved require @span(@excerpts[Int(id)], side).needs(number)
  proved require number * page_size < @room_until - ring_size
  claim page.number == number and page.is_from(self)

  excerpt = @excerpts[Int(id)]
  at = @span(excerpt, side).place_of(number)
  prove @has_packed_pages(excerpt, side)
  prove @pool.contents(excerpt.pages[at]) == packed_page(@slots, number)
  bytes = @pool.read(excerpt.pages[at])
  unpack(bytes, edit page.slots) catch _ { never }
  page.number = number
}
