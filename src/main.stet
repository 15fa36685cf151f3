// The command: it reads the quote, the crew's records and any agreements, and prints the account.

must only panic explicitly

import cli
import io
import json
import remeasure { Account, finalize, revise }
import system
import remeasure/agreements { Agreement, read_agreements }
import remeasure/quotes { read_quote }
import remeasure/records { Records, read_bags, read_features }
import remeasure/report

// Reprices a quoted archaeological dig from what was really found.
data Options {
  quote: cli.File,      // the quote, as JSON
  features: cli.File,   // the register of features, as CSV
  finds: cli.File,      // the register of finds, as CSV
  agreed: cli.File?,    // the register of agreed prices, as CSV
  is_final: Bool,       // issue a final account, or refuse if any work is unpriced
  as_json: Bool,        // print the whole account as JSON
  lists_records: Bool,  // list the records that each line was measured from
}

Options is cli.Cli {
  quote as "QUOTE",
  features as "FEATURES",
  finds as "FINDS",
  agreed as "--agreed FILE",
  is_final as "--final",
  as_json as "--json",
  lists_records as "--records"
}

// Each case holds the message for the user.
type Failure = refused(Text) | unreadable(Text) | output_lost(Text)

// Reads a file with `parse`, and names the file in any failure.
fn load<T: Owned, E: Shown>(file: cli.File, parse: fn(Str) -> T fails E) -> T {
  text = io.read_text(file.path()) catch e { fail Failure.unreadable("{e}") }
  parse(text) catch e { fail Failure.refused("{file.path()}: {e}") }
}

fn run(options: Options) {
  quote = load(options.quote, read_quote)
  features = load(options.features, read_features)
  bags = load(options.finds, read_bags)
  agreed: List<Agreement> = if options.agreed is some(file) {
    load(file, read_agreements)
  } else {
    []
  }

  var account = revise(quote, Records.new(features, bags), agreed) catch e {
    fail Failure.refused("{e}")
  }

  if options.is_final {
    account = finalize(account) catch e { fail Failure.refused("{e}") }
  }

  output = if options.as_json {
    json.pretty(json.encode(account)) + "\n"
  } else {
    report.text_of(account, options.lists_records)
  }

  io.with_stdout(add => add(output)) catch e {
    fail Failure.output_lost("the output is incomplete: {e}")
  }
}

fn main() -> u8 {
  options = cli.read<Options>("remeasure", reject_repeats: true) catch e {
    // A flag may be repeated, and --agreed is the only other option.
    if e.reason != :repeated { return cli.report(e) }
    return complain(2, "--agreed was given twice (put all of the agreements in one file)")
  }

  run(options) catch failure {
    return match failure {
      :refused(message) => complain(1, message)
      :unreadable(message) => complain(2, message)
      :output_lost(message) => complain(3, message)
    }
  }

  0
}

fn complain(exit_code: u8, message: Str) -> u8 {
  io.report(exit_code, "remeasure: {system.unquoted_line(message)}")
}
