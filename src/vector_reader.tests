import random { Rng }
import ./district { BadLine }
import ./maps { read_text }

fn regular_point(edit rng: Rng) -> Text {
  (wide, high) = (10.pow(rng.below(10)), 10.pow(rng.below(10)))
  "{rng.between(-wide, wide)},{rng.between(-high, high)}"
}

fn regular_line(edit rng: Rng, kind: Str, point_count: Size) -> Text {
  places = List.filled_by(point_count, _ => regular_point(edit rng)).join(" ")
  "{kind} {"#".repeat(rng.below(25))}{rng.below(99)} {places}{["\n", "\r\n"][rng.below(2)]}"
}

test "the scanner reads regular lines itself" (seed: u32) {
  var rng = random.new(seed), entries = Entries {}, scratch = Scratch()
  buildings = List.filled_by(rng.between(1, 40), _ => regular_line(edit rng, "building", 1))
  text = "{buildings.join("")}{regular_line(edit rng, "area", rng.between(12, 40))}#"
  count = scanner.find_breaks(text, edit scratch.breaks)
  var rest = Cursor { text, breaks: scratch.breaks, count }
  while entries.add_regular_buildings(edit rest, 0) {}
  expect rest.take_regular_area(edit scratch.columns) is not none
  expect text[rest.at..] == "#"
}

const oddities: List<Text> = [
  "",
  " ",
  "\t",
  "\r",
  "\n",
  ",",
  "-",
  "+",
  "0",
  "9",
  "/",
  ":",
  "é",
  "\u{7f}",
  "\u{b}",
  "000000000",
]

test "the scanner and the plain reader agree, on damaged lines too" (seed: u32) {
  var rng = random.new(seed), file = List<u8>()
  for _ in 0..rng.between(1, 40) {
    is_area = rng.below(8) == 0
    point_count = if is_area { rng.between(3, 35) } else { 1 }
    file.extend(regular_line(edit rng, if is_area { "area" } else { "building" }, point_count))
  }

  for _ in 0..8 {
    at = rng.below(file.size)
    damaged = concat([file[..at], oddities[rng.below(oddities.size)], file[at + rng.below(2)..]])
    var fast = Entries {}, plain = Entries {}, scratch = Scratch()
    var refusals: (Mistake?, Mistake?) = (none, none)
    fast.add_lines(damaged, 5, edit scratch) catch mistake { refusals.0 = mistake }
    plain.add_plainly(damaged, 5) catch mistake { refusals.1 = mistake }
    expect fast == plain and refusals.0 == refusals.1
  }
}

test "a run of buildings can be longer than the scanner takes at once" {
  ending = each("\n", "\r\n")
  file = List.filled_by(longest_run + 20, i => "building b{i} {i},-{i}{ending}").join("")
  var fast = Entries {}, plain = Entries {}, scratch = Scratch()
  fast.add_lines(file, 0, edit scratch)
  plain.add_plainly(file, 0)
  expect fast == plain and fast.xs.size == longest_run + 20
}

test "an area with too few corners is refused though its line is regular" {
  expect read_text(
    "# a comment\narea a {each("0,0", "0,0 1,1", "0,0 1,1 1,1 0,0")}\n"
  ) fails BadLine { file: 0, number: 2, mistake: :too_few_corners }
}
