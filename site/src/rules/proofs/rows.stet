// Why a block that's laid on bare cloth pushes nothing.
part of rows

proof fn bare_cloth_accumulates(laid: [Laid], length: Size, earlier: Size, later: Size) {
  claim if fit_in_order(laid, length) and earlier <= later < laid.size {
    0
      <= bare_up_to(laid, earlier)
      <= bare_up_to(laid, later)
      <= length - laid.sum(it => Int(it.block.length))
  }

  if fit_in_order(laid, length) and earlier <= later < laid.size {
    bare_cloth_grows(laid, length, earlier, later)
    bare_cloth_grows(laid, length, later, laid.size - 1)
  }
}

proof fn bare_cloth_grows(laid: [Laid], length: Size, earlier: Size, later: Size) {
  require fit_in_order(laid, length) and earlier <= later < laid.size
  claim 0 <= bare_up_to(laid, earlier) <= bare_up_to(laid, later)
}

proof fn bare_places_need_no_pushing(row: Row, wanted: Laid, index: Size) {
  require index <= row.laid.size < Size.max_items()
  require every i, it in row.laid { (i < index) == (it.at + it.end() < wanted.at + wanted.end()) }

  spec unmoved = row.laid[..index] + [wanted] + row.laid[index..]
  claim if row.has_place_for(wanted) { fit_in_order(unmoved, row.length) }
  claim if row.has_place_for(wanted) {
    0 <= wanted.at - total_length(row.laid[..index]) <= row.bare() - wanted.block.length
  }

  if row.has_place_for(wanted) { bare_cloth_accumulates(unmoved, row.length, index, index) }
}
