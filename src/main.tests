// These tests run the real main on a simulated machine.
import random { Rng }
import sim
import server/scenarios { CommandResult, run_command, start_command, write_file }
import ./commands/helpers {
  market_with, printed, refused, refused_as_empty, summed_up, three_flats, ward,
}

const two_squares = "area b 0,0 4,0 4,4 0,4\narea a 4,0 8,0 8,4 4,4\n"

// More than it takes to check a map of 70 KB.
const most_file_operations = 40

pub fn with_tool(scene: fn()) {
  scenarios.run(main, autostart: false, files: [("areas", two_squares)], scene)
}

test "bad input is refused, with no report" with scenarios {
  with_tool(() => {
    expect run_command("check lost") == refused("\"lost\": no such file or folder")
    expect run_command("check areas areas") == refused("two areas are named a")
    expect run_command("check -", input: "building h 1,1\nbuilding h 2,2")
      == refused("two buildings are named h")
    expect run_command("check areas -", input: "\nbuilding h")
      == refused("-:2: a building needs exactly one point")
    for arguments in ["", "check", "check areas --limit=-1"] {
      expect run_command(arguments).exit_code == 2
    }
  })
}

test "a sample can be piped into a check" with scenarios {
  with_tool(() => {
    made_up = run_command("sample --areas 7 --buildings 0 --mistakes 0 --seed 5")
    expect made_up.exit_code == 0
    expect run_command("check -", input: made_up.stdout)
      == printed(0, "summary: 7 areas, 0 of 0 buildings counted once, 0 problems")
  })
}

test "a reader that goes away, as head does, ends the check with 141" with scenarios {
  with_tool(() => {
    process = start_command("check areas")
    process.close_output()
    expect process.wait_for_exit(1m) == 141
  })
}

// Writes so many files, each with a building at 1,1, and returns their names.
fn small_files(count: Size) -> Text {
  names = List.filled_by(count, number => "small{number}")
  for name in names { write_file(name, "building {name} 1,1") }
  names.join(" ")
}

test "more files than are kept open" with scenarios {
  with_tool(() => {
    files = small_files(max_open_files)
    expect run_command("check {files} areas")
      == printed(0, "summary: 2 areas, 100 of 100 buildings counted once, 0 problems")
    write_file("empty", "")
    expect run_command("check {files} areas empty") == refused_as_empty("empty")
  })
}

// A map with a missed home on its last line, which is too long to be read all at once.
fn long_map() -> Text { "{"#".repeat(70_000)}\nbuilding lost 9,9\n" }

test "a map that's saved again while the check waits for a pipe isn't passed" with scenarios {
  with_tool(() => {
    write_file("map", long_map())
    process = start_command("check map -")
    scenarios.wait(1s)
    write_file("map", "# Surveyed in May\n{long_map()}")
    process.close_input()
    expect process.wait_for_exit(1m) == 2
    expect process.stdout() == ""

    // The pipe was empty too, but that refusal comes last.
    expect process.stderr() == "counted: \"map\": it has changed since it was read\n"
  })
}

// A survey's month is in names all through its file, so a mix of two has a report of its own.
fn survey(month: Str, filler: Size) -> Text {
  start = "area {month} 0,0 4,0 0,4\nbuilding {month}-1 9,9\n"
  "{start}{"#".repeat(filler)}\nbuilding {month}-2 8,8\n"
}

fn report_on_survey(month: Str, others: Size) -> CommandResult {
  expected = """
    never claimed: {month}-1 at 9,9
    never claimed: {month}-2 at 8,8
    workload: {month} has {others.with_noun("building", "buildings")}
    summary: 1 area, {others} of {others + 2} buildings counted once, 2 problems
    """
  printed(1, expected)
}

// Runs a command that reads "-" and then "map", and saves the map again at one of its file
// operations. Unless it's refused for that, it has to end as one of the versions would.
fn expect_one_version(
  command: Str,
  saved_again: Str,
  operation: Size,
  most_operations: Size,
  versions: [CommandResult],
) {
  // The command waits for its standard input, so operations are counted from the map's first.
  process = start_command(command)
  process.type_text("building piped 1,1")
  scenarios.wait(1s)
  (exit_code, save) = sim.pause_at_file_operation(
    operation,
    1m,
    () => {
      process.close_input()
      process.wait_for_exit(1m) else panic("the command ends")
    },
    _ => write_file("map", saved_again),
  )

  if operation == most_operations { expect save is none }  // So none was left out.
  outcome = CommandResult { exit_code, stdout: process.stdout(), stderr: process.stderr() }
  if outcome != refused("\"map\": it has changed since it was read") {
    expect versions.has(outcome)
  }
}

test "whenever a map is saved again, any report is of the old one or the new one" with scenarios {
  (files_before, filler) = each((0, 10), (0, 70_000), (max_open_files, 70_000))
  june = survey("Jun", filler + each(-5, 0, 5))
  operation = each(1..=most_file_operations)
  versions = ["May", "Jun"].map(month => report_on_survey(month, files_before + 1))
  with_tool(() => {
    write_file("map", survey("May", filler))
    command = "check {small_files(files_before)} - map --workloads"
    expect_one_version(command, june, operation, most_file_operations, versions)
  })
}

fn survey_outcome(command: Str, month: Str) -> CommandResult {
  if command == "plan" {
    summary = "1 area, 3 of 3 buildings counted once, 2 assigned, 0 problems"
    return summed_up(0, "assign {month}-2 {month}\n", summary)
  }

  rows = "area,building,x,y\n{month},piped,1,1\n{month},{month}-1,9,9\n,{month}-2,8,8\n"
  summed_up(1, rows, "1 area, 2 of 3 buildings counted once, 1 assigned, 1 problem")
}

test "whenever a map is saved again, a plan or the lists are of one version" with scenarios {
  (command, operations) = (each("plan", "lists"), 2 * most_file_operations)
  june = "{survey("Jun", 70_000)}assign Jun-1 Jun"
  operation = each(1..=operations)
  versions = ["May", "Jun"].map(month => survey_outcome(command, month))
  with_tool(() => {
    write_file("map", "{survey("May", 70_000)}assign May-1 May")
    expect_one_version("{command} - map", june, operation, operations, versions)
  })
}

test "a map whose lines end in CR isn't taken for one long comment" with scenarios {
  with_tool(() => {
    expect run_command("check -", input: "# Ward 3\rbuilding lost 9,9\r")
      == refused("-:1: a line has to end with LF or CR LF, and this has another kind of break")
  })
}

test "an export that failed, and left its file empty, isn't passed" with scenarios {
  with_tool(() => {
    write_file("buildings.txt", "")
    write_file("bad.txt", "building h1 1.5,2\n")
    expect run_command("check areas buildings.txt") == refused_as_empty("buildings.txt")
    expect run_command("check -", input: "# Ward 3\n\n") == refused_as_empty("-")
    expect run_command("check buildings.txt bad.txt").stderr.starts_with("counted: bad.txt:1: ")
    expect run_command("check areas")
      == printed(0, "summary: 2 areas, 0 of 0 buildings counted once, 0 problems")
  })
}

// Lines that say nothing. Some are enough to keep a file on disk while it's read.
fn padding(edit rng: Rng) -> Text {
  if rng.below(12) == 0 { return "{"#".repeat(70_000)}\n" }
  ["", "", "\n", " \t\r\n", "# building h 1,1\n", " #area\n"][rng.below(6)]
}

test "files are checked just when each has an area, building or assign line" (seed: u32)
    with scenarios {
  var rng = random.new(seed)
  with_tool(() => {
    var names = List<Text>(), input = "", first_empty: Text? = none, assigned_homes = ""
    count = rng.between(1, 4)
    piped = rng.below(count + 1)
    for file in 0..count {
      entry = [
        "",
        "area a{file} {file},0 {file + 1},0 {file},1\n",
        "building h{file} 0,9\n",
        "assign far{file} Far\n",
      ][rng.below(4)]
      if entry.starts_with("assign") { assigned_homes.add("building far{file} 50,50\n") }
      text = "{["", "\u{feff}"][rng.below(2)]}{padding(edit rng)}{entry}{padding(edit rng)}"
      name = if file == piped { "-" } else { "map{file}" }
      if file == piped { input = text } else { write_file(name, text) }
      if entry.is_empty() and first_empty is none { first_empty = name }
      names.push(name)
    }

    if not assigned_homes.is_empty() {
      write_file("far", "area Far 50,50 54,50 50,54\n{assigned_homes}")
      names.push("far")
    }

    files = names.join(" ")
    outcome = run_command("check {files}", input: input)
    if first_empty is some(name) {
      expect outcome == refused_as_empty(name)
    } else {
      expect outcome.stderr == "" and outcome.stdout.contains("summary: ")
    }

    // Every other refusal comes first, even for a file that's named later.
    write_file("bad", "road")
    write_file("twins", "building h 1,1\nbuilding h 2,2")
    for (later, message) in [
      ("lost", "\"lost\": no such file or folder"),
      ("bad", "bad:1: a line has to start with area, building, assign or #"),
      ("areas areas", "two areas are named a"),
      ("twins", "two buildings are named h"),
    ] {
      expect run_command("check {files} {later}", input: input) == refused(message)
    }
  })
}

test "a map whose lines end in CR is refused for that, and not for its points" with scenarios {
  with_tool(() => {
    for map in [
      "area Market 0,0 10,0 10,10 0,10\rbuilding h1 5,5\r",
      "building h1 5,5\rarea Market 0,0 10,0 10,10 0,10\r",
    ] {
      write_file("ward.txt", map)
      expect run_command("check ward.txt") == refused(
        "ward.txt:1: a line has to end with LF or CR LF, and this has another kind of break"
      )
    }
  })
}

test "a faulty assign line is refused after repeated names, and before empty files" with scenarios {
  with_tool(() => {
    write_file("ward.txt", ward)
    write_file("empty.txt", "")
    write_file("decisions.txt", "assign B4 River\n# Again.\nassign B4 River\nassign B99 River\n")
    expect run_command("check empty.txt decisions.txt ward.txt")
      == refused("decisions.txt:3: B4 is assigned twice")
    expect run_command("check decisions.txt ward.txt -", input: "building B1 0,0")
      == refused("two buildings are named B1")
    expect run_command("check decisions.txt areas areas") == refused("two areas are named a")
    expect run_command("check decisions.txt areas areas -", input: "assign B1")
      == refused("-:1: an assignment needs a building and an area")
  })
}

test "a line of an unknown kind is told about assign" with scenarios {
  with_tool(() => {
    write_file("ward.txt", market_with(three_flats))
    write_file("decisions.txt", "asign flat1 River\n")
    expect run_command("check ward.txt decisions.txt")
      == refused("decisions.txt:1: a line has to start with area, building, assign or #")
  })
}
