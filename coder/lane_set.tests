test "a set's members come in order" {
  var found = List<Int>()
  for lane in members(lanes_where(lane => lane % 21 == 0)) { found.push(lane) }
  expect found == [0, 21, 42, 63]
}
