// Remembers the steps that run while requests wait, in memory that's set aside at the start.
//
// A step is written once, however many requests are waiting, and is never copied. The steps go in
// pages, and each wait has an excerpt, which holds on to the pages that it covers. A page is reused
// once nothing holds it. An excerpt lets go of its old pages one at a time, as it takes new ones,
// so forgetting a long delay costs no more than forgetting a short one.
import ./controller { Step }
import ./events { Line, max_lines }

const page_size = 64

pub type ExcerptId = distinct Int
type Page = Size

// Covers the steps from `start` up to `end`, counted from the first that the journal was given.
type Excerpt { pages: List<Page>, start: Int = 0, end: Int? = 0 }

pub type Journal {
  steps_kept: Size,
  pool: Pool,
  page: Page,  // The one that's being filled.
  written: Int = 0,
  excerpts: List<Excerpt>,
  recording_lines: u32 = 0,
  excerpt_by_line: [ExcerptId; max_lines] = [ExcerptId(0); max_lines],
}

// Each excerpt keeps its first `steps_kept` steps, and only counts the rest.
pub fn Journal.new(excerpt_count: Size, steps_kept: Size) -> Journal {
  // An excerpt may begin partway through a page.
  pages_each = steps_kept.ceil_div(page_size) + 1
  excerpts = List.filled_by(excerpt_count, id => {
    Excerpt { pages: List.filled_by(pages_each, at => Page(id * pages_each + at)) }
  })

  // There's one page more than the excerpts can hold, so one is always left to write to.
  page = excerpt_count * pages_each
  Journal { steps_kept, pool: Pool(page + 1), page, excerpts }
}

// Starts to record this line's wait, in place of whatever the excerpt had.
pub fn Journal.begin(edit self, line: Line, id: ExcerptId) {
  @recording_lines |= u32(1) << line
  @excerpt_by_line[line] = id
  edit excerpt = @excerpts[Int(id)]
  excerpt.start = @written
  excerpt.end = none
  @pool.hold(edit excerpt.pages[0], @page)
}

pub fn Journal.end(edit self, line: Line) {
  @recording_lines &= ~(u32(1) << line)
  @excerpts[Int(@excerpt_by_line[line])].end = @written
}

pub fn Journal.is_recording(self) -> Bool { @recording_lines != 0 }

pub inline fn Journal.add(edit self, step: Step) {
  if @recording_lines == 0 { return }
  @pool.pages[@page][@written % page_size] = step
  @written += 1
  if @written % page_size == 0 { @turn_page() }
}

fn Journal.turn_page(edit self) {
  @page = @pool.exchange(@page)
  for line in 0..@recording_lines.bit_width() {
    if ((@recording_lines >> line) & 1) == 0 { continue }
    edit excerpt = @excerpts[Int(@excerpt_by_line[line])]
    at = @written / page_size - excerpt.start / page_size
    if at < excerpt.pages.size { @pool.hold(edit excerpt.pages[at], @page) }
  }
}

// Returns the steps that an excerpt kept, and how many more followed them.
pub fn Journal.read(self, id: ExcerptId) -> (List<Step>, Int) {
  excerpt = @excerpts[Int(id)]
  count = (excerpt.end else @written) - excerpt.start
  steps = List.filled_by(min(count, @steps_kept), index => {
    at = excerpt.start % page_size + index
    @pool.pages[excerpt.pages[at / page_size]][at % page_size]
  })

  (steps, count - steps.size)
}

type Pool {
  pages: List<[Step; page_size]>,
  holders: List<Int>,
  free: List<Page>,  // Only the first `free_count` are in use.
  free_count: Size = 0,
}

// Every page starts with one holder.
fn Pool.new(page_count: Size) -> Pool {
  Pool {
    pages: List.filled(page_count, [Step {}; page_size]),
    holders: List.filled(page_count, 1),
    free: List.filled(page_count, Page(0)),
  }
}

// Puts a page in an excerpt's slot, and lets go of the one that was there.
fn Pool.hold(edit self, edit slot: Page, page: Page) {
  @holders[page] += 1
  @release(replace(edit slot, page))
}

// Lets go of a page, and returns one that nothing else holds.
fn Pool.exchange(edit self, page: Page) -> Page {
  @release(page)
  @free_count -= 1
  fresh = @free[@free_count]
  @holders[fresh] = 1
  fresh
}

fn Pool.release(edit self, page: Page) {
  @holders[page] -= 1
  if @holders[page] > 0 { return }
  @free[@free_count] = page
  @free_count += 1
}
