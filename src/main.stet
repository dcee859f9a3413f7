// The command line. Only this module reads or prints anything.
import cli
import io
import system
import ./district { District }
import ./map_file { Entries }
import ./report { Report, Settings }
import ./sample { Recipe }

const exit_clean: u8 = 0
const exit_problems_found: u8 = 1
const exit_trouble: u8 = 2

// Checks census areas against each other and against buildings.
type Command =
  | check(files: Files, CheckOptions)  // list overlaps, miscounted buildings and overloaded areas
  | sample(Recipe)                     // print a made-up district

type Files = List<cli.FileOrDash> where it.size > 0, "name a map file, or - for standard input"

data CheckOptions {
  limit: Size = 150,  // the most buildings that one worker can visit
  workloads: Bool,    // also list how many buildings each area has
}

Command is cli.Cli
CheckOptions is cli.Cli

// Why a command couldn't do its job.
type Trouble { message: Text }

fn check(files: [cli.FileOrDash], options: CheckOptions) -> u8 {
  contents = files.map(file => io.reader_or_stdin(file.path()).read_all())
  var entries = Entries {}
  for index, content in contents {
    parsed = map_file.parse(content) catch bad {
      fail Trouble { message: "{files[index].text()}:{bad.number}: {bad.mistake.message}" }
    }

    entries.append(parsed)
  }

  map = District(take entries.areas, take entries.buildings) catch clash {
    fail Trouble { message: clash.message() }
  }

  findings = Report(map, Settings { limit: options.limit, lists_workloads: options.workloads })
  io.with_stdout(add => add(findings.text))
  if findings.problems == 0 { exit_clean } else { exit_problems_found }
}

fn run(command: Command) -> u8 {
  match command {
    :check(files, options) => check(files, options)
    :sample(recipe) => {
      io.with_stdout(add => sample.write(recipe, add))
      exit_clean
    }
  }
}

fn main() -> u8 {
  command = cli.read<Command>("counted") catch e { return cli.report(e) }
  run(command) catch failure {
    match failure {
      Trouble(trouble) =>
        io.report(exit_trouble, "counted: {system.unquoted_line(trouble.message)}")
      io.Error(e) => io.report(exit_trouble, "counted: {e}")
    }
  }
}
