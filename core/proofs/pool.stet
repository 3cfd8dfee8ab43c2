// What stays true of a Pool between calls, and why it never runs out of blocks.
part of pool

// What's known of the page that begins at a block. If none does, it has no holders and no blocks.
spec data Account { holders: Int = 0, chain: List<Size> = [], bytes: List<u8>? = none }

pub spec fn Pool.is_valid(self) -> Bool {
  opaque
  @is_linked() and @is_counted() and every account in @accounts {
    if account.bytes is some(bytes) { stores(@blocks, account.chain, bytes) }
  }
}

// Each block that has been used is in the free chain or in one page's ring, and only there.
spec fn Pool.is_linked(self) -> Bool {
  @accounts.size == @blocks.size
    and @owners.size == @blocks.size
    and @last_used < @blocks.size
    and @accounts[no_page].holders == 0
    and @free == (@free_chain.first() else 0)
    and @links(@free_chain, no_page)
    and every page, account in @accounts {
      account.holders == @blocks[page].holders
        and @links(account.chain, page)
        and if account.holders == 0 {
          account.chain == [] and account.bytes is none
        } else {
          account.holders > 0
            and account.chain.first() == page
            and (account.bytes is not none or account.chain.size == 1)
        }
    }
}

// These blocks belong to this page, and each leads to the next. The last leads back to the page.
spec fn Pool.links(self, chain: [Size], page: Int) -> Bool {
  every at, block in chain {
    0 < block <= @last_used
      and @owners.get(block) == page
      and @blocks.get(block)?.next == (chain.get(at + 1) else page)
      and every earlier in 0..at { chain[earlier] != block }
  }
}

spec fn Pool.is_counted(self) -> Bool {
  @limits.page_size > 0
    and @blocks_each() * block_size >= @limits.page_size
    and @blocks.size == 1 + @limits.holds * @blocks_each()
    and @last_used == @free_chain.size + @accounts.sum(account => account.chain.size)
    and @hold_count() <= @limits.holds
    and every account in @accounts { account.chain.size <= @blocks_each() }
}

spec fn Pool.blocks_each(self) -> Int { @limits.page_size.ceil_div(block_size) }

spec fn stores(blocks: [Block], chain: [Size], bytes: [u8]) -> Bool {
  every at, byte in bytes {
    chain.get(at / block_size) is some(block)
      and blocks.get(block) is some(stored)
      and stored.bytes[at % block_size] == byte
  }
}

// No page has more than its share of the blocks, and each has a holder.
proof fn pages_fit(accounts: [Account], blocks_each: Int, most_holds: Int) {
  require blocks_each >= 0, accounts.sum(account => account.holders) <= most_holds
  require every account in accounts {
    account.holders >= 0
      and account.chain.size <= if account.holders == 0 { 0 } else { blocks_each }
  }

  claim accounts.sum(account => account.chain.size) <= most_holds * blocks_each

  sum_le(accounts, account => account.chain.size, account => account.holders * blocks_each)
}
