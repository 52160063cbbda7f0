// The command that drives the library.
import cli
import housed { Ledger }
import io
import system
import time { Date }
import housed/input
import housed/output

// Counts nights housed and tenancies sustained, for each reporting year.
data Options {
  definitions: cli.File,  // the years, milestones and gap rules, as JSON
  stays: cli.File,        // CSV with the columns person, program, move_in, move_out and reason
  check_ins: cli.File,    // CSV with the columns person, program and date
  as_of: Date,            // the last day that the records are complete for
  show: Listing?,         // what to print, if not the report
  publish: Text?,         // print a publication file for this year, in place of the report
  published: cli.File?,   // the latest publication file
} where show is none or publish is none, "--publish can't be used with --show"

internal type Listing = report | spells | outcomes | unmatched | corrections | programs

Options is cli.Cli {
  definitions as "DEFINITIONS"
  stays as "STAYS"
  check_ins as "CHECK_INS"
  as_of as "--as-of DATE"
  show as "--show"
  publish as "--publish YEAR"
  published as "--published FILE"
}

data BadFile { name: Text, problems: List<Text> }

fn parse_file<T: Owned, E: Shown>(file: cli.File, parse: fn(Str) -> T fails E) -> T {
  text = io.read_text(file.path())
  parse(text) catch e { fail BadFile { name: file.text(), problems: ["{e}"] } }
}

fn load(options: Options) -> Ledger {
  definitions = parse_file(options.definitions, input.definitions)
  stays = parse_file(options.stays, input.stays)
  check_ins = parse_file(options.check_ins, input.check_ins)
  Ledger(definitions, stays, check_ins, options.as_of) catch e {
    file = if e is housed.BadYears(_) { options.definitions.text() } else { options.stays.text() }
    problems: List<Text> = match e {
      housed.ClashingStays(found) => found.clashes.map(clash => "{clash}")
      else => ["{e}"]
    }

    fail BadFile { name: file, problems }
  }
}

fn with_published(take ledger: Ledger, options: Options) -> Ledger {
  file = options.published else return ledger
  contents = io.read(file.path())
  published = input.publications(contents) catch e {
    fail BadFile { name: file.text(), problems: ["{e}"] }
  }

  ledger.with_published(published) catch e {
    name = if e is :earlier_cutoff(_) { file.text() } else { options.definitions.text() }
    fail BadFile { name, problems: ["{e}"] }
  }
}

fn answer(ledger: Ledger, options: Options) -> Text fails housed.CannotPublish {
  if options.publish is some(year) { return output.publications(ledger.publish(year)) }

  match options.show else :report {
    :report => output.report(ledger)
    :spells => output.spells(ledger)
    :outcomes => output.outcomes(ledger)
    :unmatched => output.unmatched(ledger)
    :corrections => output.corrections(ledger)
    :programs => output.programs(ledger)
  }
}

fn main() -> u8 {
  options = cli.read<Options>("housed", reject_repeats: true) catch e { return cli.report(e) }
  ledger = with_published(load(options), options) catch e {
    return match e {
      BadFile(bad) => {
        for problem in bad.problems {
          Log.line("housed: {system.unquoted_line("{bad.name}: {problem}")}")
        }

        1
      }
      io.Error(unread) => io.report(2, "housed: {unread}")
    }
  }

  text = answer(ledger, options) catch e {
    return io.report(1, "housed: {system.unquoted_line("{e}")}")
  }

  io.write_stdout(text) catch e { return io.report(3, "housed: output was lost: {e}") }

  0
}
