// The other names that an item or a material has in `also`.

import remeasure/samples { with_also }
import server/scenarios { CommandResult, run_command, write_file }
import ../main {
  demo_account, demo_features, demo_finds, demo_quote, failure, files, printed_for, run_with,
  with_agreed, with_demo, write_agreed,
}

// The demo's features, with this many of the first pits recorded as "pits".
fn with_pits_renamed(count: Int) -> Text {
  var features: Text = demo_features
  for number in 101..101 + count {
    features = features.replace("F{number},pit,", "F{number},pits,")
  }

  features
}

test "an item takes a feature that's recorded under one of its other names" with scenarios {
  with_demo(() => {
    write_file("quote", with_also(demo_quote, "P1", `["scoop", " Posthole"]`))
    expect printed_for(["P1", "F401", "Total"]) == [
      "P1 Pits to 0.5 m deep each 5 85.00 10 72.50 725.00 overrun",
      "P1 excavation labor 600.00 + fixed costs 125.00",
      "Total 5,896.00 7,983.60 +2,087.60 and 5 unpriced lines",
    ]
    expect run_with(["A1,excavation,F401,sum,1"])
      == failure(1, "agreement A1 is for F401, which the quote already covers")
  })
}

test "a material takes the bags under its other names, and they share its boxes" with scenarios {
  with_demo(() => {
    write_file("quote", with_also(demo_quote, "M1", `["tile"]`))
    expect printed_for(["M1"])[..3] == [
      "M1 pottery kg 14 22.00 27.5 20.04 551.00 overrun",
      "M1 pottery each 800 1.10 1,564 0.95 1,491.20 overrun",
      "M1 pottery box 3 95.00 5 85.00 425.00 overrun",
    ]
    expect printed_for(["tile", "Total"])
      == ["Total 5,896.00 7,875.20 +1,979.20 and 5 unpriced lines"]
    expect run_with(["A1,cleaning,Tile,{each("kg", "sum")},30"])
      == failure(1, "agreement A1 is for Tile, which the quote already covers")
  })
}

test "with the crew's words as other names, the account is the demo's" with scenarios {
  with_demo(() => {
    args = "{files} {each("", "--records", "--json")}"
    demo = run_command(args)
    write_file("features", with_pits_renamed(4))
    write_file("finds", demo_finds.replace("B3,F112,pottery", "B3,F112,pot"))
    expect printed_for(["Total"]) == ["Total 5,896.00 6,862.24 +966.24 and 12 unpriced lines"]
    write_file("quote", with_also(with_also(demo_quote, "P1", `["pits"]`), "M1", `["pot"]`))
    expect run_command(args) == demo
  })
}

test "other names belong to just their item, and unlisted work keeps its own" with scenarios {
  with_demo(() => {
    write_file("features", with_pits_renamed(12))
    write_file("quote", with_also(demo_quote, "P1", `["pits"]`))
    expect printed_for(["P1"])[0] == "P1 Pits to 0.5 m deep each 5 85.00 9 73.89 665.00 overrun"
    expect printed_for(["P2"])[0] == "P2 Pits 0.5 to 1.2 m deep each 2 300.00 0 - 120.00 underrun"
    (number, size) =
      each(("F110", "1.6 x 1.5 x 0.9"), ("F111", "1.8 x 1.4 x 1.1"), ("F112", "1.8 x 1.6 x 1.5"))
    expect printed_for([number]) == [
      "{number} pits, {size} m each - - 1 - - unpriced",
      "{number} excavation pits, {size} m: it differs too much in size from the comparable items",
    ]
    expect printed_for(["Total"]) == ["Total 5,896.00 6,946.80 +1,050.80 and 8 unpriced lines"]
    lines = run_command(files).stdout.lines()
    title = lines.find("Figures to negotiate on") else panic("some features are unpriced")
    expect lines[title + 2].words().list() == ["pits", "3", "5.2", "7.8", "9.252"]
  })
}

test "an item lends its rate by another name, but an agreement goes by the record's"
    with scenarios {
  with_demo(() => {
    write_file("features", with_pits_renamed(12))
    write_file("quote", with_also(with_also(demo_quote, "P1", `["pits"]`), "P2", `["pits"]`))
    derived: List<Text> = [
      "F112 pits, 1.8 x 1.6 x 1.5 m each - - 1 518.40 518.40 derived",
      "F112 excavation labor rate of P2, 240.00 x 4.32 m3 found / 2 m3 assumed per unit",
      "Total 5,896.00 7,945.20 +2,049.20 and 5 unpriced lines",
    ]
    expect printed_for(["F112", "Total"]) == derived
    write_agreed(["A1,excavation,pits,m3,130"])
    expect printed_for(["A1", "F112"], with_agreed) == ["A1 pits m3 - - 4.32 130.00 561.60 agreed"]
    write_agreed(["A1,excavation,pit,m3,130"])
    expect printed_for(["A1"], with_agreed) == ["A1 pit m3 - - 0 130.00 0.00 agreed"]
    expect printed_for(["F112", "Total"], with_agreed) == derived
  })
}

test "an item is in the groups of its other names" with scenarios {
  with_demo(() => {
    quote = demo_quote.replace(`"groups": [`, `"groups": [["drain", "culvert"], `)
    write_file("quote", quote)
    write_file("features", demo_features.replace("gully", "culvert"))
    expect printed_for(["F203"])[0] == "F203 culvert, 9 x 0.7 x 0.4 m each - - 1 - - unpriced"
    expect printed_for(["Total"]) == ["Total 5,896.00 7,801.20 +1,905.20 and 6 unpriced lines"]
    write_file("quote", with_also(quote, "D1", `["drain"]`))
    expect printed_for(["D1"])[0] == "D1 Ditches m 40 50.00 49 48.16 2,360.00 overrun"
    expect printed_for(["F203", "Total"]) == [
      "F203 culvert, 9 x 0.7 x 0.4 m m - - 9 16.00 144.00 derived",
      "F203 excavation labor rate of D1, 40.00 x 0.28 m3 found / 0.7 m3 assumed per unit",
      "Total 5,896.00 7,945.20 +2,049.20 and 5 unpriced lines",
    ]
  })
}

test "a material is in the groups of its other names" with scenarios {
  with_demo(() => {
    quote = demo_quote.replace(`["pottery", "tile"]`, `["pot", "tile"]`)
    write_file("quote", quote)
    expect printed_for(["tile"])[0] == "tile 1 bag kg - - 2.6 - - unpriced"
    write_file("quote", with_also(quote, "M1", `["pot"]`))
    expect run_command(files) == CommandResult { stdout: demo_account }
  })
}

test "an empty also changes nothing, and one that isn't a list of names is refused" with scenarios {
  with_demo(() => {
    (code, place) = each(("P1", "items[0]"), ("M1", "finds[0]"))
    write_file("quote", with_also(demo_quote, code, "[]"))
    expect run_command(files) == CommandResult { stdout: demo_account }
    (also, message) = each(
      (`[" "]`, `also[0]": can't be blank`),
      (`"pits"`, `also": must be a list`),
      (`[3]`, `also[0]": must be a string`),
      (`null`, `also": is null`),
    )
    write_file("quote", with_also(demo_quote, code, also))
    expect run_command(files) == failure(1, "quote: \"{place}.{message}")
  })
}
