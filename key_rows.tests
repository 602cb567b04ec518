test "compaction keeps the selected lanes, in order" (row: Row, bits: u16) {
  mask = mask_of(lane => ((bits >> lane) & 1) == 1)
  var wanted = List<u32>()
  for lane, item in row {
    if ((bits >> lane) & 1) == 1 { wanted.push(item) }
  }

  expect mask == bits and compact(row, mask)[..wanted.size] == wanted
}

test "a shifted row starts with the end of the previous one" (previous: Row, row: Row) {
  expect shifted(previous, row)[..] == [previous[15]] + row[..15].list()
}

test "selecting is filtering, and ignores the spare row" (items: List<u32>, spare: Row) {
  var to = List.filled(3 + items.size + lanes, u32(7))
  end = select(items + spare.list(), items.size, edit to, 3, item => item % 2 == 0)
  expect to[..end] == [u32(7)].repeat(3) + items.filter(item => item % 2 == 0)
}
