// Stores pages of bytes of any length, and reuses a page's room once nothing holds it.
//
// A page is a ring of blocks, so it takes little more room than its bytes do, and is freed in one
// step. The blocks start as zeros and are handed out from the front, so the system only has to find
// memory for as many as were ever in use at once.

part proofs/pool

const block_size = 112

// The number of a page's first block. Block 0 is never used.
pub type Page = Size
pub const no_page: Page = 0

type Block { next: Size, holders: Int, bytes: [u8; block_size] }

pub type Pool {
  blocks: List<Block>,
  last_used: Size = 0,
  free: Size = 0,  // The first in a chain of blocks that were freed, or 0.

  pub readonly limits: ProofOnly<Limits>,
  accounts: ProofOnly<List<Account>>,
  owners: ProofOnly<List<Page>>,  // Each block's page, or `no_page` if it's free.
  free_chain: ProofOnly<List<Size>> = proof_only([]),
}
  claim every pub method { @is_valid() and @limits == old @limits }

// It has room for this many holds in all, on pages of up to this many bytes.
pub spec data Limits { holds: Int, page_size: Int }

pub spec fn Pool.holders(self, page: Int) -> Int { @accounts.get(page)?.holders else 0 }
pub spec fn Pool.hold_count(self) -> Int { @accounts.sum(account => account.holders) }

// What a page was filled with, if it has been.
pub spec fn Pool.contents(self, page: Int) -> List<u8>? { (try @accounts.get(page)).bytes }

// Only this page has changed, and it has gained this many holders.
pub spec fn Pool.has_changed(self, before: Pool, page: Page, holders: Int) -> Bool {
  @hold_count() == before.hold_count() + holders
    and @holders(page) == before.holders(page) + holders
    and every other: Page {
      other == page
        or (@holders(other) == before.holders(other) and @contents(other) == before.contents(other))
    }
}

pub fn Pool.new(page_count: Size, max_page_size: Size) -> Pool {
  require max_page_size > 0 and page_count * max_page_size < 1 << 56
  claim result.is_valid()
    and result.limits == Limits { holds: page_count, page_size: max_page_size }
  claim result.hold_count() == 0 and every page: Page { result.holders(page) == 0 }

  block_count = 1 + page_count * max_page_size.ceil_div(block_size)
  Pool {
    blocks: List.filled(block_count, Block { next: 0, holders: 0, bytes: [u8(0); block_size] }),
    limits: proof_only(Limits { holds: page_count, page_size: max_page_size }),
    accounts: proof_only(range_list(0, block_count).map(_ => Account {})),
    owners: proof_only(range_list(0, block_count).map(_ => no_page)),
  }
}

// Returns a page that has one holder, and is yet to be filled.
pub fn Pool.new_page(edit self) -> Page {
  proved require @is_valid() and @hold_count() < @limits.holds
  claim result != no_page and (old self).holders(result) == 0 and @contents(result) is none
  claim @has_changed(old self, result, 1)

  proof pages_fit(@accounts, @blocks_each(), @limits.holds - 1)
  page = @take_block()
  @blocks[page].next = page
  @blocks[page].holders = 1
  @owners = proof_only(@owners.with_item_at(page, page))
  @accounts = proof_only(@accounts.with_item_at(page, Account { holders: 1, chain: [page] }))
  page
}

pub fn Pool.fill(edit self, page: Page, bytes: [u8]) {
  proved require @is_valid() and @holders(page) > 0 and @contents(page) is none
  proved require bytes.size <= @limits.page_size
  claim @contents(page) == bytes and @has_changed(old self, page, 0)

  var block = page
  @accounts = proof_only(@accounts.with_item_at(page, Account { ..@accounts[page], bytes: [] }))
  for index in 0..bytes.size.ceil_div(block_size) {
    invariant @is_valid() and @limits == old @limits and @has_changed(old self, page, 0)
    invariant @contents(page) == bytes[..min(index * block_size, bytes.size)]
    invariant @accounts[page].chain.size == max(index, 1) and @accounts[page].chain.last() == block

    if index > 0 { block = @lengthen(page, block) }
    @store(page, block, bytes[index * block_size..].first_items(block_size))
  }
}

// Adds a block to a page's ring, after its last.
inline fn Pool.lengthen(edit self, page: Page, last: Size) -> Size {
  spec account = (old @accounts)[page]
  proved require @is_valid() and page < @accounts.size and account.chain.last() == last
  proved require account.chain.size < @blocks_each() and account.bytes is not none
  claim @is_valid() and @limits == old @limits
  claim @accounts
    == (old @accounts).with_item_at(page, Account { ..account, chain: account.chain + [result] })

  proof pages_fit(
    @accounts.with_item_at(page, Account { ..account, chain: account.chain + [last] }),
    @blocks_each(),
    @limits.holds,
  )
  block = @take_block()
  @blocks[last].next = block
  @blocks[block].next = page
  @owners = proof_only(@owners.with_item_at(block, page))
  @accounts =
    proof_only(@accounts.with_item_at(page, Account { ..account, chain: account.chain + [block] }))
  block
}

// Fills a page's last block, once those before it are full.
inline fn Pool.store(edit self, page: Page, last: Size, part: [u8]) {
  spec account = (old @accounts)[page]
  proved require @is_valid() and page < @accounts.size and account.chain.last() == last
  proved require account.bytes?.size == (account.chain.size - 1) * block_size
    and part.size <= block_size
  claim @is_valid() and @limits == old @limits
  claim @accounts == (old @accounts).with_item_at(page, Account {
    ..account,
    bytes: (account.bytes else []) + part,
  })

  @blocks[last].bytes[..part.size].copy_from(part)
  @accounts = proof_only(
    @accounts.with_item_at(page, Account { ..account, bytes: (account.bytes else []) + part })
  )
}

// Returns a page's bytes, and whatever follows them in its last block.
pub fn Pool.read(self, page: Page) -> List<u8> {
  proved require @is_valid() and @contents(page) is not none
  claim @contents(page) is some(contents) and contents.is_prefix_of(result)
  claim terminates

  var bytes = List<u8>(), block = page
  spec chain = @accounts[page].chain
  spec var done = 0
  loop {
    decreases chain.size - done
    invariant 0 <= done < chain.size and chain[done] == block and bytes.size == done * block_size
    invariant every at, byte in bytes {
      byte == @blocks[chain[at / block_size]].bytes[at % block_size]
    }

    bytes.extend(@blocks[block].bytes)
    block = @blocks[block].next
    if block == page { return bytes }
    spec done += 1
  }
}

pub fn Pool.hold(edit self, page: Page) {
  proved require @is_valid() and @holders(page) > 0 and @hold_count() < @limits.holds
  claim @has_changed(old self, page, 1) and @contents(page) == (old self).contents(page)

  @blocks[page].holders += 1
  @accounts = proof_only(
    @accounts.with_item_at(page, Account { ..@accounts[page], holders: @blocks[page].holders })
  )
}

pub fn Pool.release(edit self, page: Page) {
  proved require @is_valid() and (page == no_page or @holders(page) > 0)
  claim @has_changed(old self, page, if page == no_page { 0 } else { -1 })
  claim @holders(page) == 0 or @contents(page) == (old self).contents(page)

  if page == no_page { return }
  spec account = @accounts[page]
  @blocks[page].holders -= 1
  if @blocks[page].holders > 0 {
    @accounts =
      proof_only(@accounts.with_item_at(page, Account { ..account, holders: account.holders - 1 }))
    return
  }

  // This cuts the ring open after its first block, and joins that end to the free chain.
  swap(edit @blocks[page].next, edit @free)
  @free_chain = proof_only(account.chain[1..] + [page] + @free_chain)
  @owners = proof_only(@owners.map(owner => if owner == page { no_page } else { owner }))
  @accounts = proof_only(@accounts.with_item_at(page, Account {}))
}

fn Pool.take_block(edit self) -> Size {
  proved require @is_linked() and (@free != 0 or @last_used + 1 < @blocks.size)
  claim result < @blocks.size

  block = @free
  if block == 0 {
    @last_used += 1
    return @last_used
  }

  @free = @blocks[block].next
  @free_chain = proof_only(@free_chain[1..])
  block
}
