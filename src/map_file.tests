import random { Rng }
import ./district { BadLine, EmptyFile }
import ./maps { read_text }
import ./shapes { listed, point, points }

const ward = "# Ward 3\r\n\r\narea Ọ̀yọ́-1 0,0 4,0\t0,-4 0,0\r\n  building b1 1,-1\nbuilding b2 9,9"

test "reads areas and buildings, however the file is cut into jobs" {
  file = concat([each("", "\u{feff}"), ward])
  map = read_text(file, each(4..100))
  expect map.areas.size == 1 and map.areas[0].name == "Ọ̀yọ́-1"
  expect map.areas[0].outline.corners() == points("0,0 4,0 0,-4")
  expect listed(map.buildings) == points("1,-1 9,9")
  expect map.names.look_up([(0, point(1, -1)), (1, point(9, 9))]) == ["b1", "b2"]
}

test "names the first bad line, however the file is cut into jobs" {
  expect read_text("{ward}\n\nroad\nriver", each(4..100)) fails BadLine {
    file: 0,
    number: 7,
    mistake: :unknown_kind,
  }
}

test "says what's wrong with a line" {
  expect read_text([0xff]) fails BadLine { mistake: :not_utf8, .. }
  expect read_text(each("area", "area 0,0 4,0 4,4 0,4", "building \u{1b}[2J 1,1")) fails BadLine {
    mistake: :bad_name,
    ..,
  }

  expect read_text("area a 0,0 1,1 0,0") fails BadLine { mistake: :too_few_corners, .. }
  expect read_text(each("building b", "building b 1,1 2,2")) fails BadLine {
    mistake: :not_one_point,
    ..,
  }
}

test "refuses a point that isn't on the grid" {
  at = each("1", "1,", "1.5,2", "1,2,3", "1000000001,0", "0,-1000000001", "0,99999999999999999999")
  expect read_text("building b {at}") fails BadLine { mistake: :bad_point, .. }
}

test "reads back any point on the grid" (at: Point) {
  expect listed(read_text("building b {at}").buildings) == [at]
}

test "a damaged file is read, or refused at a line that it has" (position: u16, byte: u8) {
  var file = copy ward.bytes
  file[Int(position) % file.size] = byte
  var entries = Entries {}, scratch = Scratch()
  entries.add_lines(file, 0, edit scratch) catch _ {
    expect 1 <= entries.line_count <= file.split('\n').count()
  }
}

// All that Unicode counts as the end of a line. Map files use the first two.
const line_ends: List<Text> = [
  "\n",
  "\r\n",
  "\r",
  "\u{b}",
  "\u{c}",
  "\u{85}",
  "\u{2028}",
  "\u{2029}",
]

test "however its lines end, a map is read in full or refused" (seed: u32) {
  var rng = random.new(seed), file = "", is_usual = true, areas = 0, buildings = 0
  for number in 0..rng.between(1, 6) {
    match rng.below(4) {
      0 => {
        file.add("area a{number} 0,0 4,0 0,4")
        areas += 1
      }
      1 => {
        file.add("building b{number} 1,1")
        buildings += 1
      }
      else => file.add(["", "#", " # Ọ̀yọ́,\tward 3"][rng.below(3)])
    }

    ending = rng.below(if rng.chance(0.7) { 2 } else { line_ends.size })
    file.add(line_ends[ending])
    is_usual = is_usual and ending < 2
  }

  map = read_text(file) catch refusal {
    expect if refusal is EmptyFile(_) {
      areas + buildings == 0
    } else {
      refusal is BadLine { mistake: :odd_break, .. } and not is_usual
    }

    return
  }

  expect map.areas.size == areas and map.names.size == buildings
}

// Lines with one space between their words, and what's wrong with each.
const judged_lines: List<(Text, Mistake?)> = [
  ("area a 0,0 4,0 0,4", none),
  ("building b 1,1", none),
  ("assign first-of-the-street street", none),
  ("# Ward 3", none),
  ("road r 1,1", :unknown_kind),
  ("area 0,0 4,0 4,4 0,4", :bad_name),
  ("building b,c 1,1", :bad_name),
  ("area a 0,0 4,0 0.5,4", :bad_point),
  ("building b 1.5,2", :bad_point),
  ("area a 0,0 4,0 0,0", :too_few_corners),
  ("building b", :not_one_point),
  ("building b 1,1 building c 2,2", :not_one_point),
  ("assign", :not_two_names),
  ("assign b", :not_two_names),
  ("assign b a c", :not_two_names),
  ("assign b 1,1", :not_two_names),
  ("assign \u{1b}[2J a", :not_two_names),
]

// The line comes third, after enough for the scanner to be used.
fn mistake_on(line: [u8]) -> Mistake? {
  start = "area street 0,0 4,0 0,4\nbuilding first-of-the-street 1000,1000\n"
  _ = read_text(concat([start, line])) catch BadLine(bad) {
    expect bad.number == 3
    return bad.mistake
  }

  none
}

test "any bad line with another kind of break between its words is refused for that" {
  (line, mistake) = judged_lines[each(0..judged_lines.size)]
  odd = line_ends[each(2..line_ends.size)]
  words = line.words().list()

  // In any line but a comment, a CR or a form feed counts as a space.
  is_accepted = mistake is none and words[0] != "#" and odd is "\r" | "\u{c}"
  for gap in 1..words.size {
    for between in [odd, " {odd}", "{odd}\t"] {
      broken = "{words[..gap].join(" ")}{between}{words[gap..].join(" ")}\n"
      expect mistake_on(broken) == if is_accepted { none } else { Mistake.odd_break }
      expect mistake_on(concat([[0xff], broken])) == :not_utf8
    }
  }
}

test "a CR or a form feed around a line's words doesn't change what's said of it" {
  (line, mistake) = judged_lines[each(0..judged_lines.size)]
  for start in ["", "\r", " \u{c}"] {
    for end in ["", "\n", "\r\n", "\r", "\r\r\n", "\u{c} \n"] {
      expect mistake_on("{start}{line}{end}") == mistake
    }
  }
}
