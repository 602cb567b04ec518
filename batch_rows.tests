test "every mask is compacted" {
  row: Row = [10, 11, 12, 13, 14, 15, 16, 17]
  for bits in 0..256 {
    wanted = row.filter(item => ((bits >> (item - 10)) & 1) == 1)
    mask = mask_of(lane => wanted.has(row[lane]))
    expect mask == bits and compact(row, mask)[..wanted.size] == wanted
  }
}

test "running sums carry on from the previous row" (row: Row, previous: Row) {
  var sum = previous[7]
  for lane, actual in running_sums(row, previous) {
    sum = sum +% row[lane]
    expect actual == sum
  }
}
