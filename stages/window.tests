test "rows keep their numbers as those above are dropped and reused" {
  var window = Window<Int>(), spare = List<Int>()
  window.append([10, 11, 12])
  window.drop_above(-5, edit spare)
  window.drop_above(2, edit spare)
  window.append([13])
  expect window.end() == 4 and window.at(2) == 12 and window.at(3) == 13

  expect reuse(edit spare, 1, 0) == [11]
  expect reuse(edit spare, 2, 0) == [10, 0]
  window.drop_above(9, edit spare)
  expect window.end() == 4 and spare == [12, 13]
}
