test "two volumes can't share a name, in any case" {
  var all = Library()
  expect all.add(Volume("vol1", "First", []))
  expect all.add(Volume("vol2", "Second", []))
  expect not all.add(Volume(each("vol1", "VOL1"), "Third", []))
  expect all.volumes.size == 2
}
