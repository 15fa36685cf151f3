// These tests, and those in command/, run the real main on a simulated machine that has the demo's
// files. The helpers are for all of them.

import remeasure/samples { agreement_headings, feature_headings, register }
import server/scenarios { CommandResult, run_command, write_file }

pub const demo_quote: Str = embed "../demo/quote.json"
pub const demo_features: Str = embed "../demo/features.csv"
pub const demo_finds: Str = embed "../demo/finds.csv"
pub const demo_agreed: Str = embed "../demo/agreed.csv"
pub const demo_account: Str = embed "../demo/account.txt"

pub const files = "quote features finds"
pub const with_agreed = "quote features finds --agreed agreed"

pub fn with_demo(scene: fn()) {
  scenarios.run(
    main,
    autostart: false,
    files: [
      ("quote", demo_quote),
      ("features", demo_features),
      ("finds", demo_finds),
      ("agreed", demo_agreed),
    ],
    scene,
  )
}

pub fn failure(exit_code: u8, message: Str) -> CommandResult {
  CommandResult { exit_code, stderr: "remeasure: {message}\n" }
}

pub fn write_features(rows: [Text]) { write_file("features", register(feature_headings, rows)) }

pub fn write_agreed(rows: [Text]) { write_file("agreed", register(agreement_headings, rows)) }

pub fn run_with(rows: [Text]) -> CommandResult {
  write_agreed(rows)
  run_command(with_agreed)
}

// For each item in turn, the lines of the account that begin with it, with one space between
// columns.
pub fn printed_for(items: [Text], args: Str = files) -> List<Text> {
  output = run_command(args).stdout
  lines = items.flat_map(item => output.lines().filter(line => line.starts_with("{item} ")))
  lines.map(line => line.words().list().join(" "))
}

// The output

test "the demo's account" with scenarios {
  with_demo(() => {
    expect run_command(files) == CommandResult { stdout: demo_account }
  })
}

test "--records lists what each line was measured from" with scenarios {
  with_demo(() => {
    output = run_command("{files} --records").stdout
    expect output.contains("Measured from\n")
    expect output.lines().any(line => line.words().list() == ["D1", "excavation", "F201,", "F202"])
  })
}

test "--records adds nothing to --json" with scenarios {
  with_demo(() => {
    expect run_command("{files} --json --records")
      == CommandResult { stdout: run_command("{files} --json").stdout }
  })
}

test "--json holds the whole account, with no amount for an unpriced line" with scenarios {
  with_demo(() => {
    output = run_command("{files} --json").stdout
    expect report.text_of(json.decode_strict<Account>(output)) == demo_account

    account = json.parse(output)
    expect account.at("total").decode<json.Tree>() == json.decode<json.Tree>(
      `{"quoted":5896.00,"revised":7945.20,"change":2049.20,"unpriced_lines":5}`
    )
    grave = account.at("sections").item(0).at("lines").item(8)
    expect grave.at("price").at("unpriced").text() == "nothing_alike"
  })
}

const ditches_json = `
  {"item": "D1", "description": "Ditches", "quantity": 49.000, "unit": "m",
   "price": {"quoted": {
     "terms": {"unit": "m", "quantity": 40.000,
               "price": {"rate": 50.00, "labor": 40.00, "fixed": 10.00}, "band_percent": 20.00},
     "quoted_amount": 2000.00,
     "charge": {"variance": "overrun", "amount": 2360.00, "labor": 1960.00, "fixed": 400.00},
     "revised_rate": 48.16}},
   "records": ["F201", "F202"]}
  `

const gully_price_json = `
  {"derived": {"from": "D1", "labor": 40.00,
               "scale": {"found": 0.280000000, "assumed": 0.700000000},
               "rate": 16.00, "amount": 144.00}}
  `

test "--json gives each figure of a price under its own name" with scenarios {
  with_demo(() => {
    lines = json.parse(run_command("{files} --json").stdout).at("sections").item(0).at("lines")
    expect lines.item(2).decode<json.Tree>() == json.decode<json.Tree>(ditches_json)
    expect lines.item(5).at("price").decode<json.Tree>() == json.decode<json.Tree>(gully_price_json)
  })
}

const leather_boxes_json = `
  {"item": "A5", "description": "leather", "quantity": 2.000, "unit": "box",
   "price": {"agreed": {"covers": "leather", "rate": 120.00, "kg_per_box": 0.250,
                        "amount": 240.00}},
   "records": ["B8"]}
  `

test "--json gives an agreed line its price, what it covers and its records" with scenarios {
  with_demo(() => {
    storage = json.parse(run_command("{with_agreed} --json").stdout).at("sections").item(3)
    expect storage.at("lines").item(2).decode<json.Tree>()
      == json.decode<json.Tree>(leather_boxes_json)
  })
}

test "the input can't send escapes to the terminal" with scenarios {
  with_demo(() => {
    write_file("quote", demo_quote.replace("Mill", `\u001b[2J`))
    write_file("features", demo_features.replace("grave", "\u{1b}[2J"))
    write_agreed(["\u{1b}[2J,excavation,\u{1b}[3J,each,1"])
    result = run_command("{each(files, with_agreed)} --records")
    expect result.exit_code == 0 and not result.stdout.contains("\u{1b}")
    write_features(["\u{1b}[2J,kiln,1,1,1"])
    refusal = run_command("{files} --final")
    expect refusal.exit_code == 1 and not refusal.stderr.contains("\u{1b}")
  })
}

// The arguments

test "a missing file or argument exits with 2" with scenarios {
  with_demo(() => {
    expect run_command(files.replace("quote", "x")) == failure(2, `"x": no such file or folder`)
    expect run_command("{files} --agreed x") == failure(2, `"x": no such file or folder`)
    expect run_command("quote").exit_code == 2
  })
}

test "--help exits with 0, and a mistaken option with 2" with scenarios {
  with_demo(() => {
    help = run_command("--help")
    expect help.exit_code == 0 and help.stdout.starts_with("usage: remeasure ")
    expect run_command("{files} --bogus") == failure(2, "unknown option --bogus (see --help)")
    expect run_command("{files} --agreed")
      == failure(2, "--agreed needs a value after it: FILE (see --help)")
  })
}

test "--agreed is refused a second time, and one file takes all of the agreements" with scenarios {
  with_demo(() => {
    sum_for_f112 = "A6,excavation,F112,sum,900"
    write_file("more", "{agreement_headings}\n{sum_for_f112}\n")
    (first, second) = each(("more", "agreed"), ("agreed", "more"), ("agreed", "agreed"))
    result = run_command("{files} --agreed {first} --agreed {second} --final")
    expect result.exit_code == 2 and result.stdout == ""
    expect result.stderr.contains("put all of the agreements in one file")

    write_file("agreed", "{demo_agreed}{sum_for_f112},\n")
    expect printed_for(["Total"], "{with_agreed} --final") == ["Total 5,896.00 12,501.80 +6,605.80"]
  })
}

// A piece of a command line. A register that it names has one agreement, with that reference.
table Argument | typed: Str    | reference: Str {
  well         | "--agreed A1" | "A1"
  grave        | "--agreed=A2" | "A2"
  records      | "--records"   | ""
}

type Arguments = List<Argument> where it.size <= 4

test "an account has the agreements of every file that was named" (
  before: Arguments,
  after: Arguments,
) with scenarios {
  with_demo(() => {
    write_file("A1", "{agreement_headings}\nA1,excavation,F402,sum,3200\n")
    write_file("A2", "{agreement_headings}\nA2,excavation,grave,each,450\n")
    args = before.map(each => "{each.typed} ").join("")
      + files
      + after.map(each => " {each.typed}").join("")
    named = (before + after).filter(each => each != :records)
    result = run_command(args)
    expect named.all(each => result.stdout.contains("\n{each.reference} ")) or result.stdout == ""
    expect result.exit_code == if named.size <= 1 { 0 } else { 2 }
  })
}
