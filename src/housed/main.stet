// The command that drives the library.
import cli
import housed { Ledger }
import io
import system
import time { Date }
import housed/input
import housed/output

// Counts nights housed and tenancies sustained, for each reporting year.
data Options {
  definitions: cli.File,  // the years, milestones and gap rules, as JSON
  stays: cli.File,        // CSV with the columns person, program, move_in, move_out and reason
  check_ins: cli.File,    // CSV with the columns person, program and date
  as_of: Date,            // the last day that the records are complete for
  show: Listing?,         // what to print, if not the report
  publish: Text?,         // print a publication file for this year, in place of the report
  published: cli.File?,   // the latest publication file
} where show is none or publish is none, "--publish can't be used with --show"

internal type Listing = report | spells | outcomes | unmatched | corrections | programs

Options is cli.Cli {
  definitions as "DEFINITIONS"
  stays as "STAYS"
  check_ins as "CHECK_INS"
  as_of as "--as-of DATE"
  show as "--show"
  publish as "--publish YEAR"
  published as "--published FILE"
}

// Wrong input, which exits with 1. Each problem has a line of the message, after the prefix.
data Refusal { prefix: Text = "", problems: List<Text> }

fn blame(file: cli.File, take problems: List<Text>) -> Refusal {
  Refusal { prefix: "{file.text()}: ", problems }
}

fn parse_file<Contents: Owned, T: Owned, E: Shown>(
  file: cli.File,
  read_file: fn(Path) -> Contents fails io.Error,
  parse: fn(Contents) -> T fails E,
) -> T {
  contents = read_file(file.path())
  parse(contents) catch e { fail blame(file, ["{e}"]) }
}

fn load(options: Options) -> Ledger {
  definitions = parse_file(options.definitions, io.read_text, input.definitions)
  stays = parse_file(options.stays, io.read_text, input.stays)
  check_ins = parse_file(options.check_ins, io.read_text, input.check_ins)
  Ledger(definitions, stays, check_ins, options.as_of) catch e {
    fail match e {
      housed.BadYears(problem) => blame(options.definitions, ["{problem}"])
      housed.UnknownReason(problem) => blame(options.stays, ["{problem}"])
      housed.ClashingStays(found) => blame(options.stays, found.clashes.map(clash => "{clash}"))
    }
  }
}

fn with_published(take ledger: Ledger, options: Options) -> Ledger {
  file = options.published else return ledger
  published = parse_file(file, io.read, contents => input.publications(contents))
  ledger.with_published(published) catch e {
    fail blame(if e is :earlier_cutoff(_) { file } else { options.definitions }, ["{e}"])
  }
}

fn answer(options: Options) -> Text fails Refusal | io.Error {
  ledger = with_published(load(options), options)
  if options.publish is some(year) {
    published = ledger.publish(year) catch e { fail Refusal { problems: ["{e}"] } }
    return output.publications(published)
  }

  match options.show else :report {
    :report => output.report(ledger)
    :spells => output.spells(ledger)
    :outcomes => output.outcomes(ledger)
    :unmatched => output.unmatched(ledger)
    :corrections => output.corrections(ledger)
    :programs => output.programs(ledger)
  }
}

fn main() -> u8 {
  options = cli.read<Options>("housed", reject_repeats: true) catch e { return cli.report(e) }
  text = answer(options) catch e {
    return match e {
      Refusal(refusal) => {
        for problem in refusal.problems {
          Log.line("housed: {system.unquoted_line(refusal.prefix + problem)}")
        }

        1
      }
      io.Error(unread) => io.report(2, "housed: {unread}")
    }
  }

  io.write_stdout(text) catch e { return io.report(3, "housed: output was lost: {e}") }

  0
}
