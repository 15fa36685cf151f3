// How the command takes agreements, and issues a final account.

import json
import remeasure { Account, finalize }
import remeasure/samples { with_size_limit }
import server/scenarios { CommandResult, run_command, write_file }
import ../main {
  demo_agreed, demo_features, demo_quote, failure, files, printed_for, run_with, with_agreed,
  with_demo, write_agreed,
}

// What an agreement prices

test "the demo's agreements price all that was left" with scenarios {
  with_demo(() => {
    expect printed_for(
      ["A1", "A2", "A3", "A4", "A5", "F402", "F501", "leather", "Total"],
      with_agreed,
    )
      == [
        "A1 F402 sum - - 1 3,200.00 3,200.00 agreed",
        "A2 grave each - - 1 450.00 450.00 agreed",
        "A3 leather each - - 3 35.00 105.00 agreed",
        "A4 leather sum - - 1 180.00 180.00 agreed",
        "A5 leather box - - 2 120.00 240.00 agreed",
        "Total 5,896.00 12,120.20 +6,224.20",
      ]
    expect printed_for(["A2"], "{with_agreed} --records")[1..] == ["A2 excavation F501"]
  })
}

test "a register with headings alone changes nothing" with scenarios {
  with_demo(() => {
    write_agreed([])
    option = each("--records", "--json")
    expect run_command("{with_agreed} {option}") == run_command("{files} {option}")
  })
}

test "a rate for pits takes the one that no item covers, unless it has a sum" with scenarios {
  with_demo(() => {
    (rate, sum) = ("A1,excavation,pit,m3,130", "A2,excavation,f112,sum,600")
    write_agreed([rate])
    expect printed_for(["P1", "P2"], with_agreed) == printed_for(["P1", "P2"])
    expect printed_for(["A1", "F112", "Total"], with_agreed) == [
      "A1 pit m3 - - 4.32 130.00 561.60 agreed",
      "Total 5,896.00 7,988.40 +2,092.40 and 5 unpriced lines",
    ]
    write_agreed(if each(true, false) { [rate, sum] } else { [sum, rate] })
    expect printed_for(["A1", "A2", "F112", "Total"], with_agreed) == [
      "A1 pit m3 - - 0 130.00 0.00 agreed",
      "A2 f112 sum - - 1 600.00 600.00 agreed",
      "Total 5,896.00 8,026.80 +2,130.80 and 5 unpriced lines",
    ]
  })
}

test "a rate for ditches takes only one that outgrew its item, and isn't lent" with scenarios {
  with_demo(() => {
    write_agreed(["A1,excavation,ditch,m,10"])
    expect printed_for(["A1"], with_agreed) == ["A1 ditch m - - 0 10.00 0.00 agreed"]
    expect printed_for(["D1"], with_agreed)[0] == "D1 Ditches m 40 50.00 49 48.16 2,360.00 overrun"
    expect printed_for(["F203"], with_agreed) == [
      "F203 gully, 9 x 0.7 x 0.4 m m - - 9 16.00 144.00 derived",
      "F203 excavation labor rate of D1, 40.00 x 0.28 m3 found / 0.7 m3 assumed per unit",
    ]
    write_file("quote", with_size_limit(demo_quote, "D1", "0.7"))
    expect printed_for(["A1", "F201"], with_agreed) == ["A1 ditch m - - 31.5 10.00 315.00 agreed"]
    expect printed_for(["D1"], with_agreed)[0]
      == "D1 Ditches m 40 50.00 17.5 62.86 1,100.00 underrun"
    expect printed_for(["D1"], with_agreed) == printed_for(["D1"])
  })
}

test "a rate may find no work, or be for a kind that's also a feature's number" with scenarios {
  with_demo(() => {
    write_file("agreed", "{demo_agreed}A6,excavation,kiln,each,900,\n")
    expect printed_for(["A6"], with_agreed) == ["A6 kiln each - - 0 900.00 0.00 agreed"]
    expect printed_for(["Total"], "{with_agreed} --final") == ["Total 5,896.00 12,120.20 +6,224.20"]

    write_file("agreed", demo_agreed)
    write_file("features", demo_features + "grave,pit,1,1,0.4,\n")
    expect printed_for(["A2"], "{with_agreed} --records")
      == ["A2 grave each - - 1 450.00 450.00 agreed", "A2 excavation F501"]
    expect printed_for(["P1"], with_agreed)[0]
      == "P1 Pits to 0.5 m deep each 5 85.00 10 72.50 725.00 overrun"
    expect printed_for(["Total"], "{with_agreed} --final") == ["Total 5,896.00 12,180.20 +6,284.20"]
  })
}

test "the figures for postholes are what a rate for them then takes" with scenarios {
  with_demo(() => {
    write_file(
      "features",
      demo_features + "F403,posthole,0.25,0.25,0.2,\nF404,posthole,0.3,0.25,0.1,\n",
    )
    write_agreed([])
    expect printed_for(["F403"])[0].ends_with("unpriced")
      and printed_for(["F404"])[0].ends_with("unpriced")
    expect printed_for(["well", "grave", "posthole"], with_agreed)
      == ["well 1 2.2 4.84 21.78", "grave 1 1.9 1.14 0.798", "posthole 3 1.15 0.498 0.165"]
    figures =
      json.parse(run_command("{files} --json").stdout).at("to_negotiate").decode<json.Tree>()
    expect figures == json.decode<json.Tree>(`
      [{"kind": "well", "number": 1, "m": 2.200, "m2": 4.840, "m3": 21.780},
       {"kind": "grave", "number": 1, "m": 1.900, "m2": 1.140, "m3": 0.798},
       {"kind": "posthole", "number": 3, "m": 1.150, "m2": 0.498, "m3": 0.165}]
      `)

    write_agreed(["A1,excavation,Posthole,m3,203"])
    expect printed_for(["A1", "F401", "F403", "F404", "posthole", "Total"], with_agreed) == [
      "A1 Posthole m3 - - 0.165 203.00 33.50 agreed",
      "Total 5,896.00 7,957.10 +2,061.10 and 5 unpriced lines",
    ]
  })
}

test "cleaning tile is agreed, its other work stays derived, and a grave is waived" with scenarios {
  with_demo(() => {
    write_agreed(["A1,cleaning,tile,kg,30", "A2,excavation,F501,sum,0"])
    expect printed_for(["A1", "A2", "tile", "Total"], with_agreed) == [
      "A1 tile kg - - 2.6 30.00 78.00 agreed",
      "A2 F501 sum - - 1 0.00 0.00 agreed",
      "tile 1 bag each - - 64 0.80 51.20 derived",
      "tile 1 bag box - - 1 70.00 70.00 derived",
      "tile reporting labor rate of M1",
      "tile storage labor rate of M1",
      "Total 5,896.00 7,976.40 +2,080.40 and 4 unpriced lines",
    ]
  })
}

test "an agreement's reference may be an item's code" with scenarios {
  with_demo(() => {
    write_agreed(["P1,excavation,F402,sum,3200"])
    expect printed_for(["P1", "Total"], with_agreed) == [
      "P1 Pits to 0.5 m deep each 5 85.00 9 73.89 665.00 overrun",
      "P1 F402 sum - - 1 3,200.00 3,200.00 agreed",
      "P1 excavation labor 540.00 + fixed costs 125.00",
      "Total 5,896.00 11,145.20 +5,249.20 and 4 unpriced lines",
    ]
  })
}

// What's refused

test "a mistake within an agreement is refused by its row" with scenarios {
  with_demo(() => {
    (row, message) = each(
      ("A1,excavation,grave,kg,1", "must have a unit that suits its work"),
      ("A1,cleaning,leather,box,1", "must have a unit that suits its work"),
      ("A1,storage,leather,box,1", "must have a kg_per_box, since it's a rate per box"),
      ("A1,excavation,grave,each,-1", "price: must be at least 0"),
      ("A1,excavation,grave,each,1.005", "price: must be a number with at most 2 decimal places"),
    )
    expect run_with([row]) == failure(1, "agreed: {message}, on line 2")
  })
}

test "an agreement that can't be used is refused by its reference" with scenarios {
  with_demo(() => {
    expect run_with(["A1,excavation,F101,sum,1"])
      == failure(1, "agreement A1 is for F101, which the quote already covers")
    expect run_with(["A1,excavation,F999,sum,1"])
      == failure(1, "agreement A1 is a sum for F999, which isn't a recorded feature or material")
    expect run_with(["A1,cleaning,pottery,kg,1"])
      == failure(1, "agreement A1 is for pottery, which the quote already covers")
    expect run_with(["A1,reporting,glass,sum,1"])
      == failure(1, "agreement A1 is a sum for glass, which isn't a recorded feature or material")
    expect run_with(["A1,excavation,grave,each,1", "A2,excavation,Grave,each,1"])
      == failure(1, "agreements A1 and A2 price the same work")
    expect run_with(["A1,cleaning,leather,sum,1", "A2,cleaning,leather,kg,1"])
      == failure(1, "agreements A1 and A2 price the same work")
    expect run_with(["A1,excavation,grave,each,1", "A1,cleaning,leather,kg,1"])
      == failure(1, "the reference A1 is used for two agreements")
  })
}

test "a sum for excavation covers a feature's number, and never a kind" with scenarios {
  with_demo(() => {
    expect run_with(["A1,excavation,grave,sum,450"])
      == failure(1, "agreement A1 is a sum for grave, which isn't a recorded feature or material")
  })
}

test "a rate for a feature's number is refused, with or without --final" with scenarios {
  with_demo(() => {
    (covers, unit) = each(("F112", "each"), ("f101", "m3"))
    write_file("agreed", "{demo_agreed}A6,excavation,{covers},{unit},900,\n")
    expect run_command("{with_agreed}{each("", " --final")}")
      == failure(1, "agreement A6 is a rate for the feature {covers}, but one feature takes a sum")
  })
}

test "a repeated reference is refused first, then repeated work, then the first unusable agreement"
    with scenarios {
  with_demo(() => {
    three: List<Text> = [
      "A1,excavation,F112,each,900", "A2,cleaning,pottery,kg,1", "A3,excavation,F999,sum,1",
    ]
    expect run_with(three)
      == failure(1, "agreement A1 is a rate for the feature F112, but one feature takes a sum")
    expect run_with(three.reversed())
      == failure(1, "agreement A3 is a sum for F999, which isn't a recorded feature or material")
    four = three + ["A4,excavation,f999,sum,1"]
    expect run_with(four) == failure(1, "agreements A3 and A4 price the same work")
    expect run_with(four + ["A2,storage,tile,sum,1"])
      == failure(1, "the reference A2 is used for two agreements")
  })
}

// The final account

test "--final changes just the heading of a settled account" with scenarios {
  with_demo(() => {
    revised = run_command(with_agreed).stdout
    expect revised.starts_with("Revised account: Mill Lane, Area A\n")
    expect run_command("{with_agreed} --final")
      == CommandResult { stdout: revised.replace("Revised account", "Final account") }

    as_json = run_command("{with_agreed} --json").stdout
    expect as_json.count(`"final": false`) == 1
    expect run_command("{with_agreed} --json --final")
      == CommandResult { stdout: as_json.replace(`"final": false`, `"final": true`) }
  })
}

test "--final prints no account while any work is unpriced" with scenarios {
  with_demo(() => {
    write_file("agreed", demo_agreed.replace("A5,storage,leather,box,120,0.25\n", ""))
    expect printed_for(["Total"], with_agreed)
      == ["Total 5,896.00 11,880.20 +5,984.20 and 1 unpriced line"]
    options = each("--final", "--final --json")
    expect run_command("{with_agreed} {options}") == failure(
      1,
      "no final account, since it has 1 unpriced line, starting with leather (storage)",
    )
    expect run_command("{files} {options}") == failure(
      1,
      "no final account, since it has 5 unpriced lines, starting with F402 (excavation)",
    )
  })
}

test "the JSON of a settled account can be read back and made final" with scenarios {
  with_demo(() => {
    saved = run_command("{with_agreed} --json {each("", "--final")}").stdout
    expect finalize(json.decode<Account>(saved)).total.revised == 12120.20
  })
}
