// Runs the program on maps that it has to refuse.
import random { Rng }
import server/scenarios { run_command, write_file }
import ../main { with_tool }
import ./helpers { market_with, printed, refused, refused_as_empty, three_flats, ward }

// Lines that say nothing. Some are enough to keep a file on disk while it's read.
fn padding(edit rng: Rng) -> Text {
  if rng.below(12) == 0 { return "{"#".repeat(70_000)}\n" }
  ["", "", "\n", " \t\r\n", "# building h 1,1\n", " #area\n"][rng.below(6)]
}

// Bad lines and names.

test "bad input is refused, with no report" with scenarios {
  with_tool(() => {
    expect run_command("check lost") == refused("\"lost\": no such file or folder")
    expect run_command("check areas areas") == refused("two areas are named a")
    expect run_command("check -", input: "building h 1,1\nbuilding h 2,2")
      == refused("two buildings are named h")
    expect run_command("check areas -", input: "\nbuilding h")
      == refused("-:2: a building needs exactly one point")
    for arguments in ["", "check", "check areas --limit=-1"] {
      expect run_command(arguments).exit_code == 2
    }
  })
}

test "a line of an unknown kind is told about assign" with scenarios {
  with_tool(() => {
    write_file("ward.txt", market_with(three_flats))
    write_file("decisions.txt", "asign flat1 River\n")
    expect run_command("check ward.txt decisions.txt")
      == refused("decisions.txt:1: a line has to start with area, building, assign or #")
  })
}

test "a faulty assign line is refused after repeated names, and before empty files" with scenarios {
  with_tool(() => {
    write_file("ward.txt", ward)
    write_file("empty.txt", "")
    write_file("decisions.txt", "assign B4 River\n# Again.\nassign B4 River\nassign B99 River\n")
    expect run_command("check empty.txt decisions.txt ward.txt")
      == refused("decisions.txt:3: B4 is assigned twice")
    expect run_command("check decisions.txt ward.txt -", input: "building B1 0,0")
      == refused("two buildings are named B1")
    expect run_command("check decisions.txt areas areas") == refused("two areas are named a")
    expect run_command("check decisions.txt areas areas -", input: "assign B1")
      == refused("-:1: an assignment needs a building and an area")
  })
}

test "a repeated name is found in a line that has tabs" with scenarios {
  with_tool(() => {
    write_file("ward.txt", "area Market 0,0 10,0 10,10 0,10\nbuilding h1 1,1\nbuilding h2 2,2\n")
    expect run_command("plan ward.txt -", input: "assign nobody Market\n \tbuilding\th1  7,7\n")
      == refused("two buildings are named h1")
  })
}

test "a map whose lines end in CR isn't taken for one long comment" with scenarios {
  with_tool(() => {
    expect run_command("check -", input: "# Ward 3\rbuilding lost 9,9\r")
      == refused("-:1: a line has to end with LF or CR LF, and this has another kind of break")
  })
}

test "a map whose lines end in CR is refused for that, and not for its points" with scenarios {
  with_tool(() => {
    for map in [
      "area Market 0,0 10,0 10,10 0,10\rbuilding h1 5,5\r",
      "building h1 5,5\rarea Market 0,0 10,0 10,10 0,10\r",
    ] {
      write_file("ward.txt", map)
      expect run_command("check ward.txt") == refused(
        "ward.txt:1: a line has to end with LF or CR LF, and this has another kind of break"
      )
    }
  })
}

// Empty files.

test "an export that failed, and left its file empty, isn't passed" with scenarios {
  with_tool(() => {
    write_file("buildings.txt", "")
    write_file("bad.txt", "building h1 1.5,2\n")
    expect run_command("check areas buildings.txt") == refused_as_empty("buildings.txt")
    expect run_command("check -", input: "# Ward 3\n\n") == refused_as_empty("-")
    expect run_command("check buildings.txt bad.txt").stderr.starts_with("counted: bad.txt:1: ")
    expect run_command("check areas")
      == printed(0, "summary: 2 areas, 0 of 0 buildings counted once, 0 problems")
  })
}

test "files are checked just when each has an area, building or assign line" (seed: u32)
    with scenarios {
  var rng = random.new(seed)
  with_tool(() => {
    var names = List<Text>(), input = "", first_empty: Text? = none, assigned_homes = ""
    count = rng.between(1, 4)
    piped = rng.below(count + 1)
    for file in 0..count {
      entry = [
        "",
        "area a{file} {file},0 {file + 1},0 {file},1\n",
        "building h{file} 0,9\n",
        "assign far{file} Far\n",
      ][rng.below(4)]
      if entry.starts_with("assign") { assigned_homes.add("building far{file} 50,50\n") }
      text = "{["", "\u{feff}"][rng.below(2)]}{padding(edit rng)}{entry}{padding(edit rng)}"
      name = if file == piped { "-" } else { "map{file}" }
      if file == piped { input = text } else { write_file(name, text) }
      if entry.is_empty() and first_empty is none { first_empty = name }
      names.push(name)
    }

    if not assigned_homes.is_empty() {
      write_file("far", "area Far 50,50 54,50 50,54\n{assigned_homes}")
      names.push("far")
    }

    files = names.join(" ")
    outcome = run_command("check {files}", input: input)
    if first_empty is some(name) {
      expect outcome == refused_as_empty(name)
    } else {
      expect outcome.stderr == "" and outcome.stdout.contains("summary: ")
    }

    // Every other refusal comes first, even for a file that's named later.
    write_file("bad", "road")
    write_file("twins", "building h 1,1\nbuilding h 2,2")
    for (later, message) in [
      ("lost", "\"lost\": no such file or folder"),
      ("bad", "bad:1: a line has to start with area, building, assign or #"),
      ("areas areas", "two areas are named a"),
      ("twins", "two buildings are named h"),
    ] {
      expect run_command("check {files} {later}", input: input) == refused(message)
    }
  })
}
