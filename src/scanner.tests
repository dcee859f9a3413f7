fn converted(word: Str) -> Int? {
  text = "building,{word}\n   "
  var before: Positions = [0; width], after: Positions = [0; width]
  (before[5], after[5]) = (8, u32(9 + word.size))
  (numbers, good) = numbers_between(text, before, after, ',')
  if good == 1 << 5 { Int(numbers[5]) } else { none }
}

test "converts any coordinate, of any length" (number: Coordinate) {
  for places in 0..10 {
    shorter = Int(number) / 10.pow(places)
    expect converted("{shorter}") == shorter
  }
}

test "converts the ends of the grid, and leading zeros" {
  expect converted("1000000000") == max_coordinate and converted("-1000000000") == -max_coordinate
  expect converted("-0000000012") == -12
}

test "leaves what's off the grid, even if it would wrap onto it" {
  expect converted(each("", "-", "--1", "1000000001", "4294967297", "10000000000")) is none
}

test "leaves a number with another character in any place" {
  (before, after) = (each(0..10), each(0..10))
  expect converted("{"0".repeat(before)}{each("/", ":", "~")}{"0".repeat(after)}") is none
}

test "finds every break" (pattern: List<u8>) {
  var found = List<u32>()
  text = pattern.first_items(50).repeat(9)
  count = find_breaks(text, edit found)
  expect found[..count] == List.filled_by(text.size, at => u32(at)).filter(at => is_break(text[at]))
}
