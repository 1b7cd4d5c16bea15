// Why `shared_equally` cuts a chain into whole blocks, with no fetch longer than its longest.
part of readplan

spec fn are_whole_blocks(fetches: [Range], source: Source) -> Bool {
  every fetch in fetches { fetch.start < fetch.end and is_aligned(fetch, source) }
}

spec fn is_linked(chain: [Range]) -> Bool {
  chain.size > 0 and every i in 1..chain.size { chain[i - 1].end == chain[i].start }
}

// Whether the shares are a chain with the same start, end and count, and no longer a fetch.
spec fn can_replace(shares: [Range], chain: [Range], source: Source) -> Bool {
  is_linked(shares)
    and is_linked(chain)
    and are_whole_blocks(shares, source)
    and sharing_of(shares, 0, shares.size) == sharing_of(chain, 0, chain.size)
    and every share in shares {
      any fetch in chain { size_of(share) <= size_of(fetch) }
    }
}

// Whether there are whole blocks to share, and at least one for each fetch.
spec fn can_be_shared(sharing: Sharing, block_size: Int) -> Bool {
  block_size > 0
    and sharing.count > 0
    and sharing.start >= 0
    and sharing.start % block_size == 0
    and sharing.end % block_size == 0
    and sharing.count * block_size <= sharing.end - sharing.start
}

proof fn chain_is_one_range(chain: [Range]) {
  require is_linked(chain)

  spec start = chain[0].start
  spec end = chain[chain.size - 1].end
  claim ranges.total_size(chain) == end - start
  claim every fetch in chain { start <= fetch.start and fetch.end <= end }
  claim every position: Int { ranges.holds(chain, position) == (start <= position < end) }

  decreases chain.size

  if chain.size > 1 { chain_is_one_range(chain[..chain.size - 1]) }
}

proof fn chain_size_is_between(chain: [Range], least: Int, most: Int) {
  require is_linked(chain) and every fetch in chain { least <= size_of(fetch) <= most }
  claim chain.size * least <= chain[chain.size - 1].end - chain[0].start <= chain.size * most
  decreases chain.size

  if chain.size > 1 { chain_size_is_between(chain[..chain.size - 1], least, most) }
}

proof fn even_cuts_span(chain: [Range], source: Source) {
  require is_linked(chain) and are_whole_blocks(chain, source)

  spec sharing = sharing_of(chain, 0, chain.size)
  spec largest = even_cut(sharing, 1, source.block_size) - sharing.start
  claim can_be_shared(sharing, source.block_size)
  claim even_cut(sharing, 0, source.block_size) == sharing.start
  claim even_cut(sharing, chain.size, source.block_size) == sharing.end
  claim any fetch in chain { largest <= size_of(fetch) }

  chain_size_is_between(chain, source.block_size, Int.max_value())
  outer_even_cuts(sharing, source.block_size)

  // If every fetch were a block shorter than the largest share, they wouldn't add up to the chain.
  if every fetch in chain { size_of(fetch) < largest } {
    prove every fetch in chain { size_of(fetch) <= largest - source.block_size } by {
      sizes_differ_by_blocks(fetch, largest, source)
    }

    chain_size_is_between(chain, 0, largest - source.block_size)
  }
}

proof fn sizes_differ_by_blocks(fetch: Range, size: Int, source: Source) {
  require is_aligned(fetch, source) and size % source.block_size == 0
  claim if size_of(fetch) < size { size_of(fetch) + source.block_size <= size }
  claim if size_of(fetch) > size { size_of(fetch) - source.block_size >= size }
}

proof fn outer_even_cuts(sharing: Sharing, block_size: Int) {
  require can_be_shared(sharing, block_size)

  spec largest = even_cut(sharing, 1, block_size) - sharing.start
  claim even_cut(sharing, 0, block_size) == sharing.start
  claim even_cut(sharing, sharing.count, block_size) == sharing.end
  claim largest % block_size == 0
  claim sharing.count * (largest - block_size) < sharing.end - sharing.start
}

proof fn next_even_cut(sharing: Sharing, taken: Int, block_size: Int) {
  require can_be_shared(sharing, block_size) and 0 <= taken < sharing.count

  spec blocks = (sharing.end - sharing.start) / block_size
  spec cut = even_cut(sharing, taken, block_size)
  spec next = even_cut(sharing, taken + 1, block_size)
  claim next
    == cut
      + blocks / sharing.count * block_size
      + if taken < blocks % sharing.count { block_size } else { 0 }
  claim sharing.start <= cut < next <= sharing.end
  claim cut % block_size == 0 and next % block_size == 0
  claim next - cut <= even_cut(sharing, 1, block_size) - sharing.start
}
