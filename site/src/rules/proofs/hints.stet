// Why a border that keeps the most blocks keeps them all, if any does. No block lies twice in a
// row, so it makes no difference which of two rows the shared blocks are counted in.
part of hints

spec fn block_count(border: Border) -> Int { Side.all.sum(side => border.row(side).laid.size) }

spec fn are_distinct(laid: [Laid]) -> Bool {
  every later in 0..laid.size {
    every earlier in 0..later { laid[earlier] != laid[later] }
  }
}

proof fn sharing_is_mutual(one: [Laid], other: [Laid]) {
  require are_distinct(one) and are_distinct(other)
  claim searches.shared(one, other) == searches.shared(other, one)

  last = one.last() else return
  rest = one[..one.size - 1]
  sharing_is_mutual(rest, other)
  if other.find(last) is some(at) {
    count_differs_at(other, at, it => one.has(it), it => rest.has(it))
  }
}

proof fn rows_share_at_most_all(mine: Row, other: Row) {
  claim searches.shared(other.laid, mine.laid) <= mine.laid.size
  claim (searches.shared(other.laid, mine.laid) == mine.laid.size)
    == every it in mine.laid { other.laid.has(it) }

  prove are_distinct(mine.laid) and are_distinct(other.laid)

  sharing_is_mutual(mine.laid, other.laid)
}

proof fn keeping_all_is_keeping_most(mine: Border, other: Border) {
  claim kept(mine, other) <= block_count(mine)
  claim has_all_of(other, mine) == (kept(mine, other) == block_count(mine))

  rows_share_at_most_all(mine.row(:bottom), other.row(:bottom))
  rows_share_at_most_all(mine.row(:right), other.row(:right))
  rows_share_at_most_all(mine.row(:top), other.row(:top))
  rows_share_at_most_all(mine.row(:left), other.row(:left))
}

proof fn blocks_in_a_row_keep_clear(row: Row, laid: Laid) {
  require row.laid.has(laid)
  claim every it in row.laid { it == laid or benches.is_clear_of(it, laid) }
}
