// Stores pages of bytes of any length, and reuses a page's room once nothing holds it.
//
// A page is a ring of blocks, so it takes little more room than its bytes do, and is freed in one
// step. The blocks start as zeros and are handed out from the front, so the system only has to find
// memory for as many as were ever in use at once.

const block_size = 112

// The number of a page's first block. Block 0 is never used.
pub type Page = Size
pub const no_page: Page = 0

type Block { next: Size, holders: Int, bytes: [u8; block_size] }

pub type Pool {
  blocks: List<Block>,
  last_used: Size = 0,
  free: Size = 0,  // The first in a chain of blocks that were freed, or 0.
}

pub fn Pool.new(page_count: Size, max_page_size: Size) -> Pool {
  block_count = 1 + page_count * max_page_size.ceil_div(block_size)
  Pool {
    blocks: List.filled(block_count, Block { next: 0, holders: 0, bytes: [u8(0); block_size] }),
  }
}

// Returns a page that has one holder, and is yet to be filled.
pub fn Pool.new_page(edit self) -> Page {
  page = @take_block()
  @blocks[page].next = page
  @blocks[page].holders = 1
  page
}

pub fn Pool.fill(edit self, page: Page, bytes: [u8]) {
  var block = page
  for at in 0..bytes.size by block_size {
    if at > 0 {
      next = @take_block()
      @blocks[block].next = next
      block = next
    }

    part = bytes[at..].first_items(block_size)
    @blocks[block].bytes[..part.size].copy_from(part)
  }

  @blocks[block].next = page
}

// Returns a page's bytes, and whatever follows them in its last block.
pub fn Pool.read(self, page: Page) -> List<u8> {
  var bytes = List<u8>(), block = page
  loop {
    bytes.extend(@blocks[block].bytes)
    block = @blocks[block].next
    if block == page { return bytes }
  }
}

pub fn Pool.hold(edit self, page: Page) { @blocks[page].holders += 1 }

pub fn Pool.release(edit self, page: Page) {
  if page == no_page { return }
  edit first = @blocks[page]
  first.holders -= 1

  // This cuts the ring open after its first block, and joins that end to the free chain.
  if first.holders == 0 { swap(edit first.next, edit @free) }
}

fn Pool.take_block(edit self) -> Size {
  block = @free
  if block == 0 {
    @last_used += 1
    return @last_used
  }

  @free = @blocks[block].next
  block
}
