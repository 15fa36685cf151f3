// These tests run the real main on a simulated machine.
import remeasure/samples {
  agreement_headings, bag_headings, feature_headings, register, with_also, with_size_limit,
}
import server/scenarios { CommandResult, run_command, write_file }

const demo_quote: Str = embed "../demo/quote.json"
const demo_features: Str = embed "../demo/features.csv"
const demo_finds: Str = embed "../demo/finds.csv"
const demo_agreed: Str = embed "../demo/agreed.csv"
const demo_account: Str = embed "../demo/account.txt"

const files = "quote features finds"
const with_agreed = "quote features finds --agreed agreed"

fn with_demo(scene: fn()) {
  scenarios.run(
    main,
    autostart: false,
    files: [
      ("quote", demo_quote),
      ("features", demo_features),
      ("finds", demo_finds),
      ("agreed", demo_agreed),
    ],
    scene,
  )
}

fn failure(exit_code: u8, message: Str) -> CommandResult {
  CommandResult { exit_code, stderr: "remeasure: {message}\n" }
}

fn write_features(rows: [Text]) { write_file("features", register(feature_headings, rows)) }

fn write_agreed(rows: [Text]) { write_file("agreed", register(agreement_headings, rows)) }

// For each item in turn, the lines of the account that begin with it, with one space between
// columns.
fn printed_for(items: [Text], args: Str = files) -> List<Text> {
  output = run_command(args).stdout
  lines = items.flat_map(item => output.lines().filter(line => line.starts_with("{item} ")))
  lines.map(line => line.words().list().join(" "))
}

test "the demo's account" with scenarios {
  with_demo(() => {
    expect run_command(files) == CommandResult { stdout: demo_account }
  })
}

test "one piece past the band, reporting recovers its fixed costs once" with scenarios {
  with_demo(() => {
    write_file("finds", "{bag_headings}\nB1,pottery,960,14\n")
    expect printed_for(["M1"]).has("M1 pottery each 800 1.10 960 1.10 1,056.00 within band")
    write_file("finds", "{bag_headings}\nB1,pottery,961,14\n")
    expect printed_for(["M1"]).has("M1 pottery each 800 1.10 961 1.05 1,008.80 overrun")
    expect printed_for(["M1"]).has("M1 reporting labor 768.80 + fixed costs 240.00")
  })
}

test "a pit that outgrows its item is priced from the closest, or left unpriced" with scenarios {
  with_demo(() => {
    write_file("quote", with_size_limit(demo_quote, "P1", "1"))
    write_features(["F1,pit,2,1,0.5", "F2,pit,2,1.1,0.5", "F3,pit,20,20,0.5"])
    expect printed_for(["P1"])[0] == "P1 Pits to 0.5 m deep each 5 85.00 1 185.00 185.00 underrun"
    expect printed_for(["F1"]).is_empty()
    expect printed_for(["F2"]) == [
      "F2 pit, 2 x 1.1 x 0.5 m each - - 1 132.00 132.00 derived",
      "F2 excavation labor rate of P2, 240.00 x 1.1 m3 found / 2 m3 assumed per unit",
    ]
    expect printed_for(["F3"]) == [
      "F3 pit, 20 x 20 x 0.5 m each - - 1 - - unpriced",
      "F3 excavation pit, 20 x 20 x 0.5 m: it differs too much in size from the comparable items",
    ]
  })
}

test "the item that a ditch outgrew may lend it a rate" with scenarios {
  with_demo(() => {
    write_file("quote", with_size_limit(demo_quote, "D1", "1"))
    write_features(["F1,ditch,40,1,0.6", "F2,ditch,10,2,0.6"])
    expect printed_for(["D1"]) == ["D1 Ditches m 40 50.00 40 50.00 2,000.00 within band"]
    expect printed_for(["F2"]) == [
      "F2 ditch, 10 x 2 x 0.6 m m - - 10 68.57 685.70 derived",
      "F2 excavation labor rate of D1, 40.00 x 1.2 m3 found / 0.7 m3 assumed per unit",
    ]
  })
}

test "with no comparable in the quote, only the same kind is, up to twice the size" with scenarios {
  with_demo(() => {
    (terms, _) = demo_quote.cut_text(",\n  \"comparable\"")
    write_file("quote", terms + "}")
    expect printed_for(["F112"])[1]
      .ends_with(": it differs too much in size from the comparable items")
    for item in ["F203", "F401", "tile"] {
      expect printed_for([item]).last()?.ends_with(": the quote has nothing of a comparable kind")
        == true
    }

    unpriced: List<Text> = ["Total 5,896.00 7,093.20 +1,197.20 and 11 unpriced lines"]
    expect printed_for(["Total"]) == unpriced
    write_file("features", demo_features.replace("1.8,1.6,1.5", "2,1,2"))
    expect printed_for(["F112"])[0] == "F112 pit, 2 x 1 x 2 m each - - 1 480.00 480.00 derived"
    expect printed_for(["Total"]) == ["Total 5,896.00 7,573.20 +1,677.20 and 10 unpriced lines"]
    write_file("features", demo_features.replace("1.8,1.6,1.5", "2,1,2.001"))
    expect printed_for(["F112"])[0] == "F112 pit, 2 x 1 x 2.001 m each - - 1 - - unpriced"
    expect printed_for(["Total"]) == unpriced
  })
}

test "an item with no labor costs its fixed costs, and lends a rate of 0" with scenarios {
  with_demo(() => {
    write_file("quote", demo_quote.replace(`"labor": 40, "fixed": 10`, `"labor": 0, "fixed": 50`))
    expect printed_for(["D1"])[0] == "D1 Ditches m 40 50.00 49 40.82 2,000.00 overrun"
    expect printed_for(["F203"])[0] == "F203 gully, 9 x 0.7 x 0.4 m m - - 9 0.00 0.00 derived"
    expect printed_for(["Total"], "{with_agreed} --final") == ["Total 5,896.00 11,616.20 +5,720.20"]
  })
}

test "a size limit can't be less than the soil that its item assumes" with scenarios {
  with_demo(() => {
    write_file("quote", with_size_limit(demo_quote, "P1", "0.4"))
    expect run_command(files).exit_code == 0
    write_file("quote", with_size_limit(demo_quote, "P1", "0.399"))
    expect run_command(files)
      == failure(1, `quote: "items[0]": must have an m3_up_to that's at least its m3_per_unit`)
  })
}

test "--records lists what each line was measured from" with scenarios {
  with_demo(() => {
    output = run_command("{files} --records").stdout
    expect output.contains("Measured from\n")
    expect output.lines().any(line => line.words().list() == ["D1", "excavation", "F201,", "F202"])
  })
}

test "--json holds the whole account, with no amount for an unpriced line" with scenarios {
  with_demo(() => {
    output = run_command("{files} --json").stdout
    expect report.text_of(json.decode_strict<Account>(output)) == demo_account

    account = json.parse(output)
    expect account.at("total").decode<json.Tree>() == json.decode<json.Tree>(
      `{"quoted":5896.00,"revised":7945.20,"change":2049.20,"unpriced_lines":5}`
    )
    grave = account.at("sections").item(0).at("lines").item(8)
    expect grave.at("price").at("unpriced").text() == "nothing_alike"
  })
}

const ditches_json = `
  {"item": "D1", "description": "Ditches", "quantity": 49.000, "unit": "m",
   "price": {"quoted": {
     "terms": {"unit": "m", "quantity": 40.000,
               "price": {"rate": 50.00, "labor": 40.00, "fixed": 10.00}, "band_percent": 20.00},
     "quoted_amount": 2000.00,
     "charge": {"variance": "overrun", "amount": 2360.00, "labor": 1960.00, "fixed": 400.00},
     "revised_rate": 48.16}},
   "records": ["F201", "F202"]}
  `

const gully_price_json = `
  {"derived": {"from": "D1", "labor": 40.00,
               "scale": {"found": 0.280000000, "assumed": 0.700000000},
               "rate": 16.00, "amount": 144.00}}
  `

test "--json gives each figure of a price under its own name" with scenarios {
  with_demo(() => {
    lines = json.parse(run_command("{files} --json").stdout).at("sections").item(0).at("lines")
    expect lines.item(2).decode<json.Tree>() == json.decode<json.Tree>(ditches_json)
    expect lines.item(5).at("price").decode<json.Tree>() == json.decode<json.Tree>(gully_price_json)
  })
}

test "a mistake in the input is named, and no account is printed" with scenarios {
  with_demo(() => {
    write_file("features", demo_features + "f101,pit,1,1,1,\n")
    expect run_command(files) == failure(1, "feature f101 is recorded twice")
    write_file("features", demo_features.replace("0.35", "-0.35"))
    expect run_command(files) == failure(1, "features: depth: must be more than 0, on line 2")
    write_file("features", demo_features.replace("0.25,", `0.25,"`).replace("0.45,", `0.45,"`))
    expect run_command(files) == failure(
      1,
      "features: a quote mark on line 5 joins rows (write out a ditto, or put a note on one line)",
    )
    write_file("quote", demo_quote.replace(`"deeper_than": 0.5`, `"deeper_than": 0.4`))
    expect run_command(files)
      == failure(1, "quote: items P1 and P2 cover the same kind at the same depth")
  })
}

test "a missing file or argument exits with 2" with scenarios {
  with_demo(() => {
    expect run_command(files.replace("quote", "x")) == failure(2, `"x": no such file or folder`)
    expect run_command("{files} --agreed x") == failure(2, `"x": no such file or folder`)
    expect run_command("quote").exit_code == 2
  })
}

test "--help exits with 0, and a mistaken option with 2" with scenarios {
  with_demo(() => {
    help = run_command("--help")
    expect help.exit_code == 0 and help.stdout.starts_with("usage: remeasure ")
    expect run_command("{files} --bogus") == failure(2, "unknown option --bogus (see --help)")
    expect run_command("{files} --agreed")
      == failure(2, "--agreed needs a value after it: FILE (see --help)")
  })
}

test "--records adds nothing to --json" with scenarios {
  with_demo(() => {
    expect run_command("{files} --json --records")
      == CommandResult { stdout: run_command("{files} --json").stdout }
  })
}

test "a register that isn't UTF-8 can't be read, and one with bare CRs is refused" with scenarios {
  with_demo(() => {
    write_file("features", demo_features.bytes.replace("charcoal", [0xe9]))
    expect run_command(files) == failure(2, `"features": it isn't UTF-8 text`)
    write_file("features", demo_features.replace("\n", "\r"))
    expect run_command(files) == failure(
      1,
      "features: a CR isn't followed by an LF, on line 1 (a line has to end in LF or CRLF)",
    )
  })
}

test "the input can't send escapes to the terminal" with scenarios {
  with_demo(() => {
    write_file("quote", demo_quote.replace("Mill", `\u001b[2J`))
    write_file("features", demo_features.replace("grave", "\u{1b}[2J"))
    write_agreed(["\u{1b}[2J,excavation,\u{1b}[3J,each,1"])
    result = run_command("{each(files, with_agreed)} --records")
    expect result.exit_code == 0 and not result.stdout.contains("\u{1b}")
    write_features(["\u{1b}[2J,kiln,1,1,1"])
    refusal = run_command("{files} --final")
    expect refusal.exit_code == 1 and not refusal.stderr.contains("\u{1b}")
  })
}

test "the demo's agreements price all that was left" with scenarios {
  with_demo(() => {
    expect printed_for(
      ["A1", "A2", "A3", "A4", "A5", "F402", "F501", "leather", "Total"],
      with_agreed,
    )
      == [
        "A1 F402 sum - - 1 3,200.00 3,200.00 agreed",
        "A2 grave each - - 1 450.00 450.00 agreed",
        "A3 leather each - - 3 35.00 105.00 agreed",
        "A4 leather sum - - 1 180.00 180.00 agreed",
        "A5 leather box - - 2 120.00 240.00 agreed",
        "Total 5,896.00 12,120.20 +6,224.20",
      ]
    expect printed_for(["A2"], "{with_agreed} --records")[1..] == ["A2 excavation F501"]
  })
}

const leather_boxes_json = `
  {"item": "A5", "description": "leather", "quantity": 2.000, "unit": "box",
   "price": {"agreed": {"covers": "leather", "rate": 120.00, "kg_per_box": 0.250,
                        "amount": 240.00}},
   "records": ["B8"]}
  `

test "--json gives an agreed line its price, what it covers and its records" with scenarios {
  with_demo(() => {
    storage = json.parse(run_command("{with_agreed} --json").stdout).at("sections").item(3)
    expect storage.at("lines").item(2).decode<json.Tree>()
      == json.decode<json.Tree>(leather_boxes_json)
  })
}

test "a register with headings alone changes nothing" with scenarios {
  with_demo(() => {
    write_agreed([])
    option = each("--records", "--json")
    expect run_command("{with_agreed} {option}") == run_command("{files} {option}")
  })
}

test "a rate for pits takes the one that no item covers, unless it has a sum" with scenarios {
  with_demo(() => {
    (rate, sum) = ("A1,excavation,pit,m3,130", "A2,excavation,f112,sum,600")
    write_agreed([rate])
    expect printed_for(["P1", "P2"], with_agreed) == printed_for(["P1", "P2"])
    expect printed_for(["A1", "F112", "Total"], with_agreed) == [
      "A1 pit m3 - - 4.32 130.00 561.60 agreed",
      "Total 5,896.00 7,988.40 +2,092.40 and 5 unpriced lines",
    ]
    write_agreed(if each(true, false) { [rate, sum] } else { [sum, rate] })
    expect printed_for(["A1", "A2", "F112", "Total"], with_agreed) == [
      "A1 pit m3 - - 0 130.00 0.00 agreed",
      "A2 f112 sum - - 1 600.00 600.00 agreed",
      "Total 5,896.00 8,026.80 +2,130.80 and 5 unpriced lines",
    ]
  })
}

test "cleaning tile is agreed, its other work stays derived, and a grave is waived" with scenarios {
  with_demo(() => {
    write_agreed(["A1,cleaning,tile,kg,30", "A2,excavation,F501,sum,0"])
    expect printed_for(["A1", "A2", "tile", "Total"], with_agreed) == [
      "A1 tile kg - - 2.6 30.00 78.00 agreed",
      "A2 F501 sum - - 1 0.00 0.00 agreed",
      "tile 1 bag each - - 64 0.80 51.20 derived",
      "tile 1 bag box - - 1 70.00 70.00 derived",
      "tile reporting labor rate of M1",
      "tile storage labor rate of M1",
      "Total 5,896.00 7,976.40 +2,080.40 and 4 unpriced lines",
    ]
  })
}

test "a rate for ditches takes only one that outgrew its item, and isn't lent" with scenarios {
  with_demo(() => {
    write_agreed(["A1,excavation,ditch,m,10"])
    expect printed_for(["A1"], with_agreed) == ["A1 ditch m - - 0 10.00 0.00 agreed"]
    expect printed_for(["D1"], with_agreed)[0] == "D1 Ditches m 40 50.00 49 48.16 2,360.00 overrun"
    expect printed_for(["F203"], with_agreed) == [
      "F203 gully, 9 x 0.7 x 0.4 m m - - 9 16.00 144.00 derived",
      "F203 excavation labor rate of D1, 40.00 x 0.28 m3 found / 0.7 m3 assumed per unit",
    ]
    write_file("quote", with_size_limit(demo_quote, "D1", "0.7"))
    expect printed_for(["A1", "F201"], with_agreed) == ["A1 ditch m - - 31.5 10.00 315.00 agreed"]
    expect printed_for(["D1"], with_agreed)[0]
      == "D1 Ditches m 40 50.00 17.5 62.86 1,100.00 underrun"
    expect printed_for(["D1"], with_agreed) == printed_for(["D1"])
  })
}

fn run_with(rows: [Text]) -> CommandResult {
  write_agreed(rows)
  run_command(with_agreed)
}

test "an agreement that can't be used is refused by its reference" with scenarios {
  with_demo(() => {
    expect run_with(["A1,excavation,F101,sum,1"])
      == failure(1, "agreement A1 is for F101, which the quote already covers")
    expect run_with(["A1,excavation,F999,sum,1"])
      == failure(1, "agreement A1 is a sum for F999, which isn't a recorded feature or material")
    expect run_with(["A1,cleaning,pottery,kg,1"])
      == failure(1, "agreement A1 is for pottery, which the quote already covers")
    expect run_with(["A1,reporting,glass,sum,1"])
      == failure(1, "agreement A1 is a sum for glass, which isn't a recorded feature or material")
    expect run_with(["A1,excavation,grave,each,1", "A2,excavation,Grave,each,1"])
      == failure(1, "agreements A1 and A2 price the same work")
    expect run_with(["A1,cleaning,leather,sum,1", "A2,cleaning,leather,kg,1"])
      == failure(1, "agreements A1 and A2 price the same work")
    expect run_with(["A1,excavation,grave,each,1", "A1,cleaning,leather,kg,1"])
      == failure(1, "the reference A1 is used for two agreements")
  })
}

test "an agreement's reference may be an item's code" with scenarios {
  with_demo(() => {
    write_agreed(["P1,excavation,F402,sum,3200"])
    expect printed_for(["P1", "Total"], with_agreed) == [
      "P1 Pits to 0.5 m deep each 5 85.00 9 73.89 665.00 overrun",
      "P1 F402 sum - - 1 3,200.00 3,200.00 agreed",
      "P1 excavation labor 540.00 + fixed costs 125.00",
      "Total 5,896.00 11,145.20 +5,249.20 and 4 unpriced lines",
    ]
  })
}

test "a sum for excavation covers a feature's number, and never a kind" with scenarios {
  with_demo(() => {
    expect run_with(["A1,excavation,grave,sum,450"])
      == failure(1, "agreement A1 is a sum for grave, which isn't a recorded feature or material")
  })
}

test "a repeated reference is refused first, then repeated work, then the first unusable agreement"
    with scenarios {
  with_demo(() => {
    three: List<Text> = [
      "A1,excavation,F112,each,900", "A2,cleaning,pottery,kg,1", "A3,excavation,F999,sum,1",
    ]
    expect run_with(three)
      == failure(1, "agreement A1 is a rate for the feature F112, but one feature takes a sum")
    expect run_with(three.reversed())
      == failure(1, "agreement A3 is a sum for F999, which isn't a recorded feature or material")
    four = three + ["A4,excavation,f999,sum,1"]
    expect run_with(four) == failure(1, "agreements A3 and A4 price the same work")
    expect run_with(four + ["A2,storage,tile,sum,1"])
      == failure(1, "the reference A2 is used for two agreements")
  })
}

test "a mistake within an agreement is refused by its row" with scenarios {
  with_demo(() => {
    (row, message) = each(
      ("A1,excavation,grave,kg,1", "must have a unit that suits its work"),
      ("A1,cleaning,leather,box,1", "must have a unit that suits its work"),
      ("A1,storage,leather,box,1", "must have a kg_per_box, since it's a rate per box"),
      ("A1,excavation,grave,each,-1", "price: must be at least 0"),
      ("A1,excavation,grave,each,1.005", "price: must be a number with at most 2 decimal places"),
    )
    expect run_with([row]) == failure(1, "agreed: {message}, on line 2")
  })
}

test "the figures for postholes are what a rate for them then takes" with scenarios {
  with_demo(() => {
    write_file(
      "features",
      demo_features + "F403,posthole,0.25,0.25,0.2,\nF404,posthole,0.3,0.25,0.1,\n",
    )
    write_agreed([])
    expect printed_for(["F403"])[0].ends_with("unpriced")
      and printed_for(["F404"])[0].ends_with("unpriced")
    expect printed_for(["well", "grave", "posthole"], with_agreed)
      == ["well 1 2.2 4.84 21.78", "grave 1 1.9 1.14 0.798", "posthole 3 1.15 0.498 0.165"]
    figures =
      json.parse(run_command("{files} --json").stdout).at("to_negotiate").decode<json.Tree>()
    expect figures == json.decode<json.Tree>(`
      [{"kind": "well", "number": 1, "m": 2.200, "m2": 4.840, "m3": 21.780},
       {"kind": "grave", "number": 1, "m": 1.900, "m2": 1.140, "m3": 0.798},
       {"kind": "posthole", "number": 3, "m": 1.150, "m2": 0.498, "m3": 0.165}]
      `)

    write_agreed(["A1,excavation,Posthole,m3,203"])
    expect printed_for(["A1", "F401", "F403", "F404", "posthole", "Total"], with_agreed) == [
      "A1 Posthole m3 - - 0.165 203.00 33.50 agreed",
      "Total 5,896.00 7,957.10 +2,061.10 and 5 unpriced lines",
    ]
  })
}

test "--final changes just the heading of a settled account" with scenarios {
  with_demo(() => {
    revised = run_command(with_agreed).stdout
    expect revised.starts_with("Revised account: Mill Lane, Area A\n")
    expect run_command("{with_agreed} --final")
      == CommandResult { stdout: revised.replace("Revised account", "Final account") }

    as_json = run_command("{with_agreed} --json").stdout
    expect as_json.count(`"final": false`) == 1
    expect run_command("{with_agreed} --json --final")
      == CommandResult { stdout: as_json.replace(`"final": false`, `"final": true`) }
  })
}

test "--final prints no account while any work is unpriced" with scenarios {
  with_demo(() => {
    write_file("agreed", demo_agreed.replace("A5,storage,leather,box,120,0.25\n", ""))
    expect printed_for(["Total"], with_agreed)
      == ["Total 5,896.00 11,880.20 +5,984.20 and 1 unpriced line"]
    options = each("--final", "--final --json")
    expect run_command("{with_agreed} {options}") == failure(
      1,
      "no final account, since it has 1 unpriced line, starting with leather (storage)",
    )
    expect run_command("{files} {options}") == failure(
      1,
      "no final account, since it has 5 unpriced lines, starting with F402 (excavation)",
    )
  })
}

test "an item takes a feature that's recorded under one of its other names" with scenarios {
  with_demo(() => {
    write_file("quote", with_also(demo_quote, "P1", `["scoop", " Posthole"]`))
    expect printed_for(["P1", "F401", "Total"]) == [
      "P1 Pits to 0.5 m deep each 5 85.00 10 72.50 725.00 overrun",
      "P1 excavation labor 600.00 + fixed costs 125.00",
      "Total 5,896.00 7,983.60 +2,087.60 and 5 unpriced lines",
    ]
    expect run_with(["A1,excavation,F401,sum,1"])
      == failure(1, "agreement A1 is for F401, which the quote already covers")
  })
}

test "a material takes the bags under its other names, and they share its boxes" with scenarios {
  with_demo(() => {
    write_file("quote", with_also(demo_quote, "M1", `["tile"]`))
    expect printed_for(["M1"])[..3] == [
      "M1 pottery kg 14 22.00 27.5 20.04 551.00 overrun",
      "M1 pottery each 800 1.10 1,564 0.95 1,491.20 overrun",
      "M1 pottery box 3 95.00 5 85.00 425.00 overrun",
    ]
    expect printed_for(["tile", "Total"])
      == ["Total 5,896.00 7,875.20 +1,979.20 and 5 unpriced lines"]
    expect run_with(["A1,cleaning,Tile,{each("kg", "sum")},30"])
      == failure(1, "agreement A1 is for Tile, which the quote already covers")
  })
}

// The demo's features, with this many of the first pits recorded as "pits".
fn with_pits_renamed(count: Int) -> Text {
  var features: Text = demo_features
  for number in 101..101 + count {
    features = features.replace("F{number},pit,", "F{number},pits,")
  }

  features
}

test "with the crew's words as other names, the account is the demo's" with scenarios {
  with_demo(() => {
    args = "{files} {each("", "--records", "--json")}"
    demo = run_command(args)
    write_file("features", with_pits_renamed(4))
    write_file("finds", demo_finds.replace("B3,F112,pottery", "B3,F112,pot"))
    expect printed_for(["Total"]) == ["Total 5,896.00 6,862.24 +966.24 and 12 unpriced lines"]
    write_file("quote", with_also(with_also(demo_quote, "P1", `["pits"]`), "M1", `["pot"]`))
    expect run_command(args) == demo
  })
}

test "other names belong to just their item, and unlisted work keeps its own" with scenarios {
  with_demo(() => {
    write_file("features", with_pits_renamed(12))
    write_file("quote", with_also(demo_quote, "P1", `["pits"]`))
    expect printed_for(["P1"])[0] == "P1 Pits to 0.5 m deep each 5 85.00 9 73.89 665.00 overrun"
    expect printed_for(["P2"])[0] == "P2 Pits 0.5 to 1.2 m deep each 2 300.00 0 - 120.00 underrun"
    (number, size) =
      each(("F110", "1.6 x 1.5 x 0.9"), ("F111", "1.8 x 1.4 x 1.1"), ("F112", "1.8 x 1.6 x 1.5"))
    expect printed_for([number]) == [
      "{number} pits, {size} m each - - 1 - - unpriced",
      "{number} excavation pits, {size} m: it differs too much in size from the comparable items",
    ]
    expect printed_for(["Total"]) == ["Total 5,896.00 6,946.80 +1,050.80 and 8 unpriced lines"]
    lines = run_command(files).stdout.lines()
    title = lines.find("Figures to negotiate on") else panic("some features are unpriced")
    expect lines[title + 2].words().list() == ["pits", "3", "5.2", "7.8", "9.252"]
  })
}

test "an item lends its rate by another name, but an agreement goes by the record's"
    with scenarios {
  with_demo(() => {
    write_file("features", with_pits_renamed(12))
    write_file("quote", with_also(with_also(demo_quote, "P1", `["pits"]`), "P2", `["pits"]`))
    derived: List<Text> = [
      "F112 pits, 1.8 x 1.6 x 1.5 m each - - 1 518.40 518.40 derived",
      "F112 excavation labor rate of P2, 240.00 x 4.32 m3 found / 2 m3 assumed per unit",
      "Total 5,896.00 7,945.20 +2,049.20 and 5 unpriced lines",
    ]
    expect printed_for(["F112", "Total"]) == derived
    write_agreed(["A1,excavation,pits,m3,130"])
    expect printed_for(["A1", "F112"], with_agreed) == ["A1 pits m3 - - 4.32 130.00 561.60 agreed"]
    write_agreed(["A1,excavation,pit,m3,130"])
    expect printed_for(["A1"], with_agreed) == ["A1 pit m3 - - 0 130.00 0.00 agreed"]
    expect printed_for(["F112", "Total"], with_agreed) == derived
  })
}

test "an item is in the groups of its other names" with scenarios {
  with_demo(() => {
    quote = demo_quote.replace(`"groups": [`, `"groups": [["drain", "culvert"], `)
    write_file("quote", quote)
    write_file("features", demo_features.replace("gully", "culvert"))
    expect printed_for(["F203"])[0] == "F203 culvert, 9 x 0.7 x 0.4 m each - - 1 - - unpriced"
    expect printed_for(["Total"]) == ["Total 5,896.00 7,801.20 +1,905.20 and 6 unpriced lines"]
    write_file("quote", with_also(quote, "D1", `["drain"]`))
    expect printed_for(["D1"])[0] == "D1 Ditches m 40 50.00 49 48.16 2,360.00 overrun"
    expect printed_for(["F203", "Total"]) == [
      "F203 culvert, 9 x 0.7 x 0.4 m m - - 9 16.00 144.00 derived",
      "F203 excavation labor rate of D1, 40.00 x 0.28 m3 found / 0.7 m3 assumed per unit",
      "Total 5,896.00 7,945.20 +2,049.20 and 5 unpriced lines",
    ]
  })
}

test "a material is in the groups of its other names" with scenarios {
  with_demo(() => {
    quote = demo_quote.replace(`["pottery", "tile"]`, `["pot", "tile"]`)
    write_file("quote", quote)
    expect printed_for(["tile"])[0] == "tile 1 bag kg - - 2.6 - - unpriced"
    write_file("quote", with_also(quote, "M1", `["pot"]`))
    expect run_command(files) == CommandResult { stdout: demo_account }
  })
}

test "an empty also changes nothing, and one that isn't a list of names is refused" with scenarios {
  with_demo(() => {
    (code, place) = each(("P1", "items[0]"), ("M1", "finds[0]"))
    write_file("quote", with_also(demo_quote, code, "[]"))
    expect run_command(files) == CommandResult { stdout: demo_account }
    (also, message) = each(
      (`[" "]`, `also[0]": can't be blank`),
      (`"pits"`, `also": must be a list`),
      (`[3]`, `also[0]": must be a string`),
      (`null`, `also": is null`),
    )
    write_file("quote", with_also(demo_quote, code, also))
    expect run_command(files) == failure(1, "quote: \"{place}.{message}")
  })
}

const with_dittos = """
  feature,kind,length,width,depth,area,dug by,date
  F1,ditch,10,1,0.6,A,JS,4 Jan
  F2,ditch,10,1,0.6,",","
  F3,ditch,25,1,0.6,",","
  """

const with_long_note = """
  feature,kind,length,width,depth,notes
  F1,ditch,10,1,0.6,"ash, bone
  silt, flint, clay, chalk, sand"
  F2,ditch,35,1,0.6,
  """

// The file, what's typed in it, and the line on which the joined row starts.
const joined_registers: List<(Text, Text, Int)> = [
  ("features", with_dittos, 3),
  ("features", with_long_note.replace("sand", "sand, peat"), 2),
  (
    "finds",
    """
      bag,site,area,feature,material,pieces,kg
      B1,ML27,A,F101,pottery,210,3.15
      B2,",",",pottery,385,6.2
      B3,",",",pottery,640,11.48
      """,
    3,
  ),
  (
    "agreed",
    """
      agreement,work,covers,unit,price,for us,for client,date
      A1,excavation,F402,sum,3200,",","
      A6,excavation,F112,sum,900,",","
      """,
    2,
  ),
  (
    "features",
    """
      feature,kind,length,width,depth,"notes
      F1,ditch,10,1,0.6,
      F2,ditch,10,1,0.6,nail 6"
      F3,ditch,25,1,0.6,
      """,
    1,
  ),
  (
    "features",
    """
      feature,kind,length,width,depth,notes
      F1,ditch,10,1,0.6,"ash, bone
      F2,ditch,25,1,0.6,nail 6"
      """,
    2,
  ),
]

test "a register is refused where quote marks join two full lines" with scenarios {
  with_demo(() => {
    (file, typed, line) = joined_registers[each(0..joined_registers.size)]
    write_agreed([])
    write_file(file, typed)
    expect run_command(with_agreed) == failure(
      1,
      "{file}: a quote mark on line {line} joins rows (write out a ditto, or put a note on one line)",
    )
  })
}

test "dittos that are written out or quoted are read, as are shorter lines of a cell"
    with scenarios {
  with_demo(() => {
    write_file("finds", "{bag_headings}\n")
    write_file(
      "features",
      each(
        with_dittos.replace(`",","`, "A,JS,4 Jan"),
        with_dittos.replace(`"`, `""""`),
        with_long_note,
        with_long_note.replace("notes", "\"dug\nby\""),
      ),
    )
    expect printed_for(["D1"]) == ["D1 Ditches m 40 50.00 45 50.00 2,250.00 within band"]
    expect printed_for(["Total"], "{files} --final") == ["Total 5,896.00 3,152.00 -2,744.00"]
  })
}

const sum_for_f112 = "A6,excavation,F112,sum,900"

test "--agreed is refused a second time, and one file takes all of the agreements" with scenarios {
  with_demo(() => {
    write_file("more", "{agreement_headings}\n{sum_for_f112}\n")
    (first, second) = each(("more", "agreed"), ("agreed", "more"), ("agreed", "agreed"))
    result = run_command("{files} --agreed {first} --agreed {second} --final")
    expect result.exit_code == 2 and result.stdout == ""
    expect result.stderr.contains("put all of the agreements in one file")

    write_file("agreed", "{demo_agreed}{sum_for_f112},\n")
    expect printed_for(["Total"], "{with_agreed} --final") == ["Total 5,896.00 12,501.80 +6,605.80"]
  })
}

// A piece of a command line. A register that it names has one agreement, with that reference.
table Argument | typed: Str    | reference: Str {
  well         | "--agreed A1" | "A1"
  grave        | "--agreed=A2" | "A2"
  records      | "--records"   | ""
}

type Arguments = List<Argument> where it.size <= 4

test "an account has the agreements of every file that was named" (
  before: Arguments,
  after: Arguments,
) with scenarios {
  with_demo(() => {
    write_file("A1", "{agreement_headings}\nA1,excavation,F402,sum,3200\n")
    write_file("A2", "{agreement_headings}\nA2,excavation,grave,each,450\n")
    args = before.map(each => "{each.typed} ").join("")
      + files
      + after.map(each => " {each.typed}").join("")
    named = (before + after).filter(each => each != :records)
    result = run_command(args)
    expect named.all(each => result.stdout.contains("\n{each.reference} ")) or result.stdout == ""
    expect result.exit_code == if named.size <= 1 { 0 } else { 2 }
  })
}

test "a rate for a feature's number is refused, with or without --final" with scenarios {
  with_demo(() => {
    (covers, unit) = each(("F112", "each"), ("f101", "m3"))
    write_file("agreed", "{demo_agreed}A6,excavation,{covers},{unit},900,\n")
    expect run_command("{with_agreed}{each("", " --final")}")
      == failure(1, "agreement A6 is a rate for the feature {covers}, but one feature takes a sum")
  })
}

test "a rate may find no work, or be for a kind that's also a feature's number" with scenarios {
  with_demo(() => {
    write_file("agreed", "{demo_agreed}A6,excavation,kiln,each,900,\n")
    expect printed_for(["A6"], with_agreed) == ["A6 kiln each - - 0 900.00 0.00 agreed"]
    expect printed_for(["Total"], "{with_agreed} --final") == ["Total 5,896.00 12,120.20 +6,224.20"]

    write_file("agreed", demo_agreed)
    write_file("features", demo_features + "grave,pit,1,1,0.4,\n")
    expect printed_for(["A2"], "{with_agreed} --records")
      == ["A2 grave each - - 1 450.00 450.00 agreed", "A2 excavation F501"]
    expect printed_for(["P1"], with_agreed)[0]
      == "P1 Pits to 0.5 m deep each 5 85.00 10 72.50 725.00 overrun"
    expect printed_for(["Total"], "{with_agreed} --final") == ["Total 5,896.00 12,180.20 +6,284.20"]
  })
}

test "a control character doesn't get a feature or a bag charged twice" with scenarios {
  with_demo(() => {
    unseen = each("\u{1f}", "\u{0}", "\u{7f}", "\u{9d}")
    (file, typed, record) = each(
      ("features", "{demo_features}F201{unseen},ditch,31.5,1.3,0.6,\n", "feature F201"),
      ("finds", "{demo_finds}B3{unseen},F112,pottery,640,11.48\n", "bag B3"),
    )
    write_file(file, typed)
    result = run_command("{with_agreed} --final")
    expect result.exit_code == 1 and result.stdout == ""
    expect result.stderr.starts_with("remeasure: {record}")
      and result.stderr.ends_with(" is recorded twice\n")
  })
}

test "a control character changes no kind, and isn't a number by itself" with scenarios {
  with_demo(() => {
    write_file("features", demo_features.replace("F201,ditch", "F201,ditch\u{1f}"))
    expect printed_for(["D1"], "{files} --records").has("D1 excavation F201, F202")
    expect printed_for(["Total"], "{with_agreed} --final") == ["Total 5,896.00 12,120.20 +6,224.20"]
    write_file("features", demo_features.replace("F201", "\u{1f}"))
    expect run_command(files) == failure(1, "features: feature: can't be blank, on line 14")
  })
}

test "a tab in a number is a space, and a space isn't nothing" with scenarios {
  with_demo(() => {
    write_file("features", demo_features + "F 201,pit,1,1,0.4,\n")
    expect run_command(files).exit_code == 0
    write_file("features", demo_features + "F\t201,pit,1,1,0.4,\nF 201,pit,1,1,0.4,\n")
    expect run_command(files) == failure(1, "feature F 201 is recorded twice")
  })
}

test "a saved account is refused if an amount or a total was changed" with scenarios {
  with_demo(() => {
    saved = run_command("{with_agreed} --json {each("", "--final")}").stdout
    expect finalize(json.decode<Account>(saved)).total.revised == 12120.20

    (figure, changed) = each(
      (`"amount": 3200.00`, `"amount": 1200.00`),
      (`"revised": 925.00`, `"revised": 825.00`),
      (`"revised": 12120.20`, `"revised": 10120.20`),
    )
    expect saved.count(figure) == 1
    expect json.decode<Account>(saved.replace(figure, changed)) fails json.Error { .. }
  })
}

test "a saved account's lines aren't priced again" with scenarios {
  with_demo(() => {
    var saved = run_command("{with_agreed} --json").stdout
    for (figure, changed) in [
      (`"amount": 3200.00`, `"amount": 1200.00`),
      (`"revised": 8349.00`, `"revised": 6349.00`),
      (`"change": 4604.00`, `"change": 2604.00`),
      (`"revised": 12120.20`, `"revised": 10120.20`),
      (`"change": 6224.20`, `"change": 4224.20`),
    ] {
      expect saved.count(figure) == 1
      saved = saved.replace(figure, changed)
    }

    final = finalize(json.decode<Account>(saved))
    expect final.is_final and final.total.revised == 10120.20
  })
}
