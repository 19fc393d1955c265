// The command line. This is the only module that reads files or prints.
import cli
import io
import system
import ./compare { Run }
import ./day { Day, Files }
import ./dispatch
import ./explain
import ./sheet { Mistake }
import ./summary
import ./timeline

// Plays out a day of aircraft turnarounds, and traces each minute of delay to its root cause.
// DAY is a folder with flights.csv, tasks.csv, exclusions.csv, units.csv and travel.csv.
data Options {
  add: List<Text>,     // add a copy of this unit, or of the first unit of this kind
  remove: List<Text>,  // do without this unit
  command: Command,
}

type Command =
  | run(day: cli.File)                          // list the flights, and the causes of their delays
  | timeline(day: cli.File, names: List<Text>)  // show what these flights and units did, or all
  | explain(day: cli.File, flight: Text)        // follow one flight's delay back to its causes
  | compare(day: cli.File, other: cli.File?)    // show what OTHER, --add or --remove changes

Options is cli.Cli {
  add as "--add UNIT", remove as "--remove UNIT", command as "COMMAND"
}

// What to print, and whether every flight departed.
type Outcome { text: Text, is_complete: Bool }

// Why the command can't be carried out.
type Refusal { message: Text }

fn load(folder: Path) -> Day {
  files = Files {
    flights: io.read_text("{folder}/flights.csv"),
    tasks: io.read_text("{folder}/tasks.csv"),
    exclusions: io.read_text("{folder}/exclusions.csv"),
    units: io.read_text("{folder}/units.csv"),
    travel: io.read_text("{folder}/travel.csv"),
  } catch e {
    fail Refusal { message: "{e.unquoted()}" }
  }

  day.parse(files) catch Mistake(mistake) { fail Refusal { message: "{folder}/{mistake}" } }
}

fn Options.applied_to(self, take given: Day) -> Day uses nothing {
  for name in @add {
    if not given.roster.add_like(name) {
      fail Refusal { message: "--add: there's no unit or kind called {name}" }
    }
  }

  for name in @remove {
    if not given.roster.remove(name) {
      fail Refusal { message: "--remove: there's no unit called {name}" }
    }
  }

  given
}

fn carry_out(options: Options) -> Outcome {
  match options.command {
    :run(folder) => {
      given = options.applied_to(load(folder.path()))
      played = dispatch.play(given)
      Outcome { text: summary.report(given, played), is_complete: played.is_complete() }
    }
    :timeline(folder, names) => {
      given = options.applied_to(load(folder.path()))
      played = dispatch.play(given)
      text = timeline.report(given, played, names) catch unknown {
        fail Refusal { message: "there's no flight or unit called {unknown.name}" }
      }

      Outcome { text, is_complete: played.is_complete() }
    }
    :explain(folder, name) => {
      given = options.applied_to(load(folder.path()))
      flight = given.find_flight(name)
        else fail Refusal { message: "there's no flight called {name}" }
      played = dispatch.play(given)
      Outcome { text: explain.report(given, played, flight), is_complete: played.is_complete() }
    }
    :compare(folder, other) => {
      if other is none and options.add.is_empty() and options.remove.is_empty() {
        fail Refusal { message: "compare needs a second day, --add or --remove" }
      }

      before = load(folder.path())
      after = options.applied_to(if other is some(named) { load(named.path()) } else { before })
      first = dispatch.play(before)
      second = dispatch.play(after)
      Outcome {
        text: compare.report(Run(before, first), Run(after, second)),
        is_complete: first.is_complete() and second.is_complete(),
      }
    }
  }
}

fn main() -> u8 {
  options = cli.read<Options>("turnaround") catch e { return cli.report(e) }
  outcome = carry_out(options) catch refusal {
    return io.report(2, "turnaround: {system.unquoted_line(refusal.message)}")
  }

  io.with_stdout(add => add(outcome.text)) catch e {
    return io.report(3, "turnaround: the output is incomplete: {e}")
  }

  if outcome.is_complete { 0 } else { 1 }
}
