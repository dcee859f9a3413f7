// These tests run the real main on a simulated machine, to see how it handles files and pipes. What
// each command prints or refuses is tested in commands/.
import sim
import server/scenarios { CommandResult, run_command, start_command, write_file }
import ./commands/helpers { printed, refused, refused_as_empty, summed_up }

const two_squares = "area b 0,0 4,0 4,4 0,4\narea a 4,0 8,0 8,4 4,4\n"

// More than it takes to check a map of 70 KB.
const most_file_operations = 40

// The machine starts with one file, named "areas".
pub fn with_tool(scene: fn()) {
  scenarios.run(main, autostart: false, files: [("areas", two_squares)], scene)
}

// Writes so many files, each with a building at 1,1, and returns their names.
fn small_files(count: Size) -> Text {
  names = List.filled_by(count, number => "small{number}")
  for name in names { write_file(name, "building {name} 1,1") }
  names.join(" ")
}

// A map with a missed home on its last line, which is too long to be read all at once.
fn long_map() -> Text { "{"#".repeat(70_000)}\nbuilding lost 9,9\n" }

// A survey's month is in names all through its file, so a mix of two has a report of its own.
fn survey(month: Str, filler: Size) -> Text {
  start = "area {month} 0,0 4,0 0,4\nbuilding {month}-1 9,9\n"
  "{start}{"#".repeat(filler)}\nbuilding {month}-2 8,8\n"
}

fn report_on_survey(month: Str, others: Size) -> CommandResult {
  expected = """
    never claimed: {month}-1 at 9,9
    never claimed: {month}-2 at 8,8
    workload: {month} has {others.with_noun("building", "buildings")}
    summary: 1 area, {others} of {others + 2} buildings counted once, 2 problems
    """
  printed(1, expected)
}

fn survey_outcome(command: Str, month: Str) -> CommandResult {
  if command == "plan" {
    summary = "1 area, 3 of 3 buildings counted once, 2 assigned, 0 problems"
    return summed_up(0, "assign {month}-2 {month}\n", summary)
  }

  rows = "area,building,x,y\n{month},piped,1,1\n{month},{month}-1,9,9\n,{month}-2,8,8\n"
  summed_up(1, rows, "1 area, 2 of 3 buildings counted once, 1 assigned, 1 problem")
}

// Runs a command that reads "-" and then "map", and saves the map again at one of its file
// operations. Unless it's refused for that, it has to end as one of the versions would.
fn expect_one_version(
  command: Str,
  saved_again: Str,
  operation: Size,
  most_operations: Size,
  versions: [CommandResult],
) {
  // The command waits for its standard input, so operations are counted from the map's first.
  process = start_command(command)
  process.type_text("building piped 1,1")
  scenarios.wait(1s)
  (exit_code, save) = sim.pause_at_file_operation(
    operation,
    1m,
    () => {
      process.close_input()
      process.wait_for_exit(1m) else panic("the command ends")
    },
    _ => write_file("map", saved_again),
  )

  if operation == most_operations { expect save is none }  // So none was left out.
  outcome = CommandResult { exit_code, stdout: process.stdout(), stderr: process.stderr() }
  if outcome != refused("\"map\": it has changed since it was read") {
    expect versions.has(outcome)
  }
}

test "a reader that goes away, as head does, ends the check with 141" with scenarios {
  with_tool(() => {
    process = start_command("check areas")
    process.close_output()
    expect process.wait_for_exit(1m) == 141
  })
}

test "more files than are kept open" with scenarios {
  with_tool(() => {
    files = small_files(max_open_files)
    expect run_command("check {files} areas")
      == printed(0, "summary: 2 areas, 100 of 100 buildings counted once, 0 problems")
    write_file("empty", "")
    expect run_command("check {files} areas empty") == refused_as_empty("empty")
  })
}

// Files that change during a run.

test "a map that's saved again while the check waits for a pipe isn't passed" with scenarios {
  with_tool(() => {
    write_file("map", long_map())
    process = start_command("check map -")
    scenarios.wait(1s)
    write_file("map", "# Surveyed in May\n{long_map()}")
    process.close_input()
    expect process.wait_for_exit(1m) == 2
    expect process.stdout() == ""

    // The pipe was empty too, but that refusal comes last.
    expect process.stderr() == "counted: \"map\": it has changed since it was read\n"
  })
}

test "whenever a map is saved again, any report is of the old one or the new one" with scenarios {
  (files_before, filler) = each((0, 10), (0, 70_000), (max_open_files, 70_000))
  june = survey("Jun", filler + each(-5, 0, 5))
  operation = each(1..=most_file_operations)
  versions = ["May", "Jun"].map(month => report_on_survey(month, files_before + 1))
  with_tool(() => {
    write_file("map", survey("May", filler))
    command = "check {small_files(files_before)} - map --workloads"
    expect_one_version(command, june, operation, most_file_operations, versions)
  })
}

test "whenever a map is saved again, a plan or the lists are of one version" with scenarios {
  (command, operations) = (each("plan", "lists"), 2 * most_file_operations)
  june = "{survey("Jun", 70_000)}assign Jun-1 Jun"
  operation = each(1..=operations)
  versions = ["May", "Jun"].map(month => survey_outcome(command, month))
  with_tool(() => {
    write_file("map", "{survey("May", 70_000)}assign May-1 May")
    expect_one_version("{command} - map", june, operation, operations, versions)
  })
}
