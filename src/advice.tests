import ./positions

test "a hint doesn't give up a place just to get it back" {
  var office = positions.after_hints(353, 9)
  expect hint(office) == "Gran suggests: wait"
  office.play(:send(:uncle, :permit))
  expect hint(office) == "Gran suggests: leave uncle, wait"
}
