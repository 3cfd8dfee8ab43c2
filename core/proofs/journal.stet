// What stays true of a Journal between calls.
part of journal

pub spec fn Journal.is_valid(self) -> Bool {
  opaque
  @has_recent_steps()
    and @counts_holds()
    and @has_blank_destinations()
    and (every excerpt in @excerpts {
      excerpt.pages.size == pages_for(@steps_kept) + pages_for(tail_size(@steps_kept))
        and excerpt.start <= (excerpt.end else @written) <= @written
        and (excerpt.end is none or (@holds_all(excerpt, :head) and @holds_all(excerpt, :tail)))
    })
    and (every line in 0..max_lines {
      if @records(line) {
        @excerpts.get(@excerpt_of(line)) is some(excerpt)
          and excerpt.end is none
          and @has_packed_pages(excerpt, :head)
          and max(excerpt.start, @written - max_tail) >= @room_until - ring_size
      }
    })
    and every line in 0..max_lines {
      every other in 0..line {
        if @records(line) and @records(other) { @excerpt_of(line) != @excerpt_of(other) }
      }
    }
}

// The ring has every step since its oldest page began.
spec fn Journal.has_recent_steps(self) -> Bool {
  @slots.size == @written
    and @written <= last_cycle
    and @room_until % page_size == 0
    and @room_until >= ring_size
    and @room_until - ring_size <= @written <= @room_until
    and every position in @room_until - ring_size..@written {
      @ring[position % ring_size] == @slots[position]
    }
}

// The pool's holds are just those of the destinations and the excerpts, and it has room for all.
spec fn Journal.counts_holds(self) -> Bool {
  @pool.is_valid()
    and @pool.limits.page_size == page_size * max_step_size
    and @pool.limits.holds == ring_pages + @excerpts.sum(excerpt => excerpt.pages.size)
    and @pool.hold_count() == @destination_count + @excerpts.sum(excerpt => in_use(excerpt.pages))
    and @destination_count == in_use(@destinations)
    and every page: Page {
      page == no_page
        or @pool.holders(page) == @destinations.count_of(page) + holds_on(page, @excerpts)
    }
}

spec fn in_use(pages: [Page]) -> Int { pages.count(page => page != no_page) }

spec fn holds_on(page: Page, excerpts: [Excerpt]) -> Int {
  claim result >= 0
  claim every excerpt in excerpts { excerpt.pages.count_of(page) <= result }

  excerpts.sum(excerpt => excerpt.pages.count_of(page))
}

spec fn Journal.has_blank_destinations(self) -> Bool {
  every at, page in @destinations {
    page == no_page
      or (@pool.contents(page) is none and every other in 0..at { @destinations[other] != page })
  }
}

// It has some of this page's steps.
spec fn Span.needs(self, number: Int) -> Bool {
  max(@start, number * page_size) < min(@end, (number + 1) * page_size)
}

// The page that it would hold in this place.
spec fn Span.number_at(self, place: Int) -> Int { @start / page_size + place - @first_place }

spec fn Journal.holds_all(self, excerpt: Excerpt, side: Side) -> Bool {
  @has_packed_pages(excerpt, side) and @holds_ring_pages(excerpt, side, ring_pages)
}

// The pool has each page that this side needs and that has left the ring.
spec fn Journal.has_packed_pages(self, excerpt: Excerpt, side: Side) -> Bool {
  span = @span(excerpt, side)
  every at, page in excerpt.pages {
    number = span.number_at(at)
    if number < @room_until / page_size - ring_pages and span.needs(number) {
      page != no_page and @pool.contents(page) == packed_page(@slots, number)
    }
  }
}

// Of the ring's oldest few pages, it holds the destination of each one that it needs.
spec fn Journal.holds_ring_pages(self, excerpt: Excerpt, side: Side, count: Int) -> Bool {
  span = @span(excerpt, side)
  oldest = @room_until / page_size - ring_pages
  every at, page in excerpt.pages {
    number = span.number_at(at)
    if oldest <= number < oldest + count and span.needs(number) {
      page != no_page and page == @destinations[number % ring_pages]
    }
  }
}

spec fn page_of(slots: [Slot], number: Int) -> [Slot] {
  if 0 <= number and (number + 1) * page_size <= slots.size {
    slots[number * page_size..(number + 1) * page_size]
  } else {
    []
  }
}

spec fn packed_page(slots: [Slot], number: Int) -> [u8] {
  opaque
  packed(page_of(slots, number), 0)
}

proof fn full_pages_stay(slots: [Slot], slot: Slot) {
  claim every number in 0..slots.size / page_size {
    packed_page(slots + [slot], number) == packed_page(slots, number)
  }
}

// Only who holds which page has changed, and no destination has been dropped or replaced.
spec fn Journal.has_only_held(self, before: Journal) -> Bool {
  identical(self, Journal {
    ..before,
    destinations: @destinations,
    destination_count: @destination_count,
    pool: @pool,
    excerpts: @excerpts,
  })
    and @excerpts.size == before.excerpts.size
    and (every id, excerpt in @excerpts {
      (excerpt.start, excerpt.end) == (before.excerpts[id].start, before.excerpts[id].end)
    })
    and every at, page in before.destinations { page == no_page or @destinations[at] == page }
}

// No more of the excerpts' places are in use than there are.
proof fn holds_fit(excerpts: [Excerpt]) {
  claim excerpts.sum(excerpt => in_use(excerpt.pages))
    <= excerpts.sum(excerpt => excerpt.pages.size)
}

proof fn every_hold_counts(excerpts: [Excerpt]) {
  claim every excerpt in excerpts {
    every page in excerpt.pages { holds_on(page, excerpts) > 0 }
  }
}
