// The command line. Only this module reads or prints anything.
import cli
import cores
import io
import parallel
import system
import tasks
import ./atlas { Atlas }
import ./checks
import ./district { BadLine, BadReference, District, EmptyFile, NameClash }
import ./findings { Findings }
import ./ledger { Ledger }
import ./lists
import ./nearest { Reach }
import ./plan
import ./report { Settings }
import ./sample { Recipe }
import ./source { Source }

const exit_clean: u8 = 0
const exit_problems_found: u8 = 1
const exit_trouble: u8 = 2

// Any more are read into memory, since the system limits how many files can be open.
const max_open_files = 100

const large_map_bytes = 100_000_000
const default_limit = 150

const lines_per_job = 4096
const jobs_per_round = 64

// Checks census areas against each other and against buildings.
type Command =
  | check(files: Files, CheckOptions)  // list overlaps, miscounted buildings and overloaded areas
  | plan(files: Files, PlanOptions)    // print assign lines to add to the map
  | lists(files: Files, ListOptions)   // print each area's buildings, as CSV
  | sample(Recipe)                     // print a made-up district

type Files = List<cli.FileOrDash> where it.size > 0, "name a map file, or - for standard input"

data CheckOptions {
  limit: Size = default_limit,  // the most buildings that one worker can visit
  workloads: Bool,              // also list how many buildings each area has
}

data PlanOptions {
  limit: Size = default_limit,  // the most buildings that one worker can visit
  reach: Reach?,                // leave a missed home that's farther than this from every area
}

data ListOptions {
  limit: Size = default_limit,  // the most buildings that one worker can visit
}

Command is cli.Cli
CheckOptions is cli.Cli
PlanOptions is cli.Cli
ListOptions is cli.Cli

// Why a command couldn't do its job.
type Trouble { message: Text }

fn open_all(files: [cli.FileOrDash]) -> List<Source> {
  sources = List.filled_by(files.size, index => {
    Source.open(files[index].path(), may_stay_open: index < max_open_files)
  })

  if sources.sum(opened => opened.size) > large_map_bytes { cores.use_huge_pages() }
  sources
}

fn read_map(files: [cli.FileOrDash]) -> District {
  District.read(open_all(files)) catch refusal {
    message = match refusal {
      BadLine(bad) => "{files[bad.file].text()}:{bad.number}: {bad.mistake.message}"
      NameClash(clash) => clash.message()
      BadReference(bad) => "{files[bad.file].text()}:{bad.number}: {bad.message}"
      EmptyFile(empty) => "{files[empty.file].text()}: there are no areas or buildings in it"
      io.Error(e) => fail e
    }

    fail Trouble { message }
  }
}

fn check(files: [cli.FileOrDash], options: CheckOptions) -> u8 {
  map = read_map(files)
  found = checks.run(map, options.limit)
  text =
    report.of(map, found, Settings { limit: options.limit, lists_workloads: options.workloads })
  io.with_stdout(add => add(text))
  quit_after(found, options.limit)
}

// Returning would free every area's memory, one by one.
fn quit_after(found: Findings, limit: Size) -> never {
  tasks.quit(if found.problems(limit) == 0 { exit_clean } else { exit_problems_found })
}

fn print_plan(files: [cli.FileOrDash], options: PlanOptions) -> u8 {
  map = read_map(files)
  index = Atlas(map.areas)
  var counts = Ledger(map, index)
  lines = plan.make(map, index, options.limit, options.reach, edit counts)
  names = map.names.read_all(map.buildings.sites())
  print_lines("", lines, (line, edit text) => {
    text.add("assign {names.of(line.building)} {map.areas[line.area].name}\n")
  })

  sum_up(map, counts, options.limit)
}

fn print_lists(files: [cli.FileOrDash], options: ListOptions) -> u8 {
  map = read_map(files)
  counts = Ledger(map, Atlas(map.areas))
  rows = lists.rows(counts)

  // Reading every name first means that a file which has changed leaves nothing printed.
  sites = map.buildings.sites()
  names = map.names.read_all(sites)
  print_lines(lists.header, rows, (row, edit text) => {
    row.write(map.areas, names.of(row.building), sites[row.building], edit text)
  })

  sum_up(map, counts, options.limit)
}

// Words the items on every core, a round at a time, and prints them in order.
fn print_lines<T: Plain>(header: Str, items: [T], write: pure fn(T, edit Text)) {
  io.with_stdout(add => {
    add(header)
    for round in items.chunks(lines_per_job * jobs_per_round) {
      texts = parallel.map(round.chunks(lines_per_job).list(), job => {
        var text = ""
        for item in job { write(item, edit text) }

        text
      })

      for text in texts { add(text) }
    }
  })
}

fn sum_up(map: District, take counts: Ledger, limit: Size) -> never {
  found = counts.into_findings()
  io.print_error(report.summary(map, found, limit))
  quit_after(found, limit)
}

fn run(command: Command) -> u8 {
  match command {
    :check(files, options) => check(files, options)
    :plan(files, options) => print_plan(files, options)
    :lists(files, options) => print_lists(files, options)
    :sample(recipe) => {
      io.with_stdout(add => sample.write(recipe, add))
      exit_clean
    }
  }
}

fn main() -> u8 {
  command = cli.read<Command>("counted") catch e { return cli.report(e) }
  run(command) catch failure {
    match failure {
      Trouble(trouble) =>
        io.report(exit_trouble, "counted: {system.unquoted_line(trouble.message)}")
      io.Error(e) => io.report(exit_trouble, "counted: {e}")
    }
  }
}
