import ./shapes { point }

test "passes over other lines, and gives a bad one's name but no building" {
  text = "# building no 1,1\n \tbuilding\ta  1,2\r\n\nassign a building\nbuilding b 1;2"
  [good, bad] = BuildingLines(text).list() else panic("there are two buildings' lines")
  expect good.parse() == Building { name: "a", at: point(1, 2) } and good.name() == "a".bytes
  expect bad.parse() is none and bad.name() == "b".bytes
}
