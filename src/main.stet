// The command line. Only this module reads or prints anything.
import cli
import cores
import io
import system
import tasks
import ./district { BadLine, BadReference, District, EmptyFile, NameClash }
import ./report { Report, Settings }
import ./sample { Recipe }
import ./source { Source }

const exit_clean: u8 = 0
const exit_problems_found: u8 = 1
const exit_trouble: u8 = 2

// Any more are read into memory, since the system limits how many files can be open.
const max_open_files = 100

const large_map_bytes = 100_000_000

// Checks census areas against each other and against buildings.
type Command =
  | check(files: Files, CheckOptions)  // list overlaps, miscounted buildings and overloaded areas
  | sample(Recipe)                     // print a made-up district

type Files = List<cli.FileOrDash> where it.size > 0, "name a map file, or - for standard input"

data CheckOptions {
  limit: Size = 150,  // the most buildings that one worker can visit
  workloads: Bool,    // also list how many buildings each area has
}

Command is cli.Cli
CheckOptions is cli.Cli

// Why a command couldn't do its job.
type Trouble { message: Text }

fn open_all(files: [cli.FileOrDash]) -> List<Source> {
  sources = List.filled_by(files.size, index => {
    Source.open(files[index].path(), may_stay_open: index < max_open_files)
  })

  if sources.sum(opened => opened.size) > large_map_bytes { cores.use_huge_pages() }
  sources
}

fn read_map(files: [cli.FileOrDash]) -> District {
  District.read(open_all(files)) catch refusal {
    message = match refusal {
      BadLine(bad) => "{files[bad.file].text()}:{bad.number}: {bad.mistake.message}"
      NameClash(clash) => clash.message()
      BadReference(bad) => "{files[bad.file].text()}:{bad.number}: {bad.message}"
      EmptyFile(empty) => "{files[empty.file].text()}: there are no areas or buildings in it"
      io.Error(e) => fail e
    }

    fail Trouble { message }
  }
}

fn check(files: [cli.FileOrDash], options: CheckOptions) -> u8 {
  map = read_map(files)
  findings = Report(map, Settings { limit: options.limit, lists_workloads: options.workloads })
  io.with_stdout(add => add(findings.text))

  // Returning would free every area's memory, one by one.
  tasks.quit(if findings.problems == 0 { exit_clean } else { exit_problems_found })
}

fn run(command: Command) -> u8 {
  match command {
    :check(files, options) => check(files, options)
    :sample(recipe) => {
      io.with_stdout(add => sample.write(recipe, add))
      exit_clean
    }
  }
}

fn main() -> u8 {
  command = cli.read<Command>("counted") catch e { return cli.report(e) }
  run(command) catch failure {
    match failure {
      Trouble(trouble) =>
        io.report(exit_trouble, "counted: {system.unquoted_line(trouble.message)}")
      io.Error(e) => io.report(exit_trouble, "counted: {e}")
    }
  }
}
