// How the command prices work that has no agreement.

import remeasure/samples { bag_headings, with_size_limit }
import server/scenarios { run_command, write_file }
import ../main {
  demo_features, demo_quote, failure, files, printed_for, with_agreed, with_demo, write_features,
}

// The band

test "one piece past the band, reporting recovers its fixed costs once" with scenarios {
  with_demo(() => {
    write_file("finds", "{bag_headings}\nB1,pottery,960,14\n")
    expect printed_for(["M1"]).has("M1 pottery each 800 1.10 960 1.10 1,056.00 within band")
    write_file("finds", "{bag_headings}\nB1,pottery,961,14\n")
    expect printed_for(["M1"]).has("M1 pottery each 800 1.10 961 1.05 1,008.80 overrun")
    expect printed_for(["M1"]).has("M1 reporting labor 768.80 + fixed costs 240.00")
  })
}

// Size limits

test "a pit that outgrows its item is priced from the closest, or left unpriced" with scenarios {
  with_demo(() => {
    write_file("quote", with_size_limit(demo_quote, "P1", "1"))
    write_features(["F1,pit,2,1,0.5", "F2,pit,2,1.1,0.5", "F3,pit,20,20,0.5"])
    expect printed_for(["P1"])[0] == "P1 Pits to 0.5 m deep each 5 85.00 1 185.00 185.00 underrun"
    expect printed_for(["F1"]).is_empty()
    expect printed_for(["F2"]) == [
      "F2 pit, 2 x 1.1 x 0.5 m each - - 1 132.00 132.00 derived",
      "F2 excavation labor rate of P2, 240.00 x 1.1 m3 found / 2 m3 assumed per unit",
    ]
    expect printed_for(["F3"]) == [
      "F3 pit, 20 x 20 x 0.5 m each - - 1 - - unpriced",
      "F3 excavation pit, 20 x 20 x 0.5 m: it differs too much in size from the comparable items",
    ]
  })
}

test "the item that a ditch outgrew may lend it a rate" with scenarios {
  with_demo(() => {
    write_file("quote", with_size_limit(demo_quote, "D1", "1"))
    write_features(["F1,ditch,40,1,0.6", "F2,ditch,10,2,0.6"])
    expect printed_for(["D1"]) == ["D1 Ditches m 40 50.00 40 50.00 2,000.00 within band"]
    expect printed_for(["F2"]) == [
      "F2 ditch, 10 x 2 x 0.6 m m - - 10 68.57 685.70 derived",
      "F2 excavation labor rate of D1, 40.00 x 1.2 m3 found / 0.7 m3 assumed per unit",
    ]
  })
}

test "a size limit can't be less than the soil that its item assumes" with scenarios {
  with_demo(() => {
    write_file("quote", with_size_limit(demo_quote, "P1", "0.4"))
    expect run_command(files).exit_code == 0
    write_file("quote", with_size_limit(demo_quote, "P1", "0.399"))
    expect run_command(files)
      == failure(1, `quote: "items[0]": must have an m3_up_to that's at least its m3_per_unit`)
  })
}

// Derived rates

test "with no comparable in the quote, only the same kind is, up to twice the size" with scenarios {
  with_demo(() => {
    (terms, _) = demo_quote.cut_text(",\n  \"comparable\"")
    write_file("quote", terms + "}")
    expect printed_for(["F112"])[1]
      .ends_with(": it differs too much in size from the comparable items")
    for item in ["F203", "F401", "tile"] {
      expect printed_for([item]).last()?.ends_with(": the quote has nothing of a comparable kind")
        == true
    }

    unpriced: List<Text> = ["Total 5,896.00 7,093.20 +1,197.20 and 11 unpriced lines"]
    expect printed_for(["Total"]) == unpriced
    write_file("features", demo_features.replace("1.8,1.6,1.5", "2,1,2"))
    expect printed_for(["F112"])[0] == "F112 pit, 2 x 1 x 2 m each - - 1 480.00 480.00 derived"
    expect printed_for(["Total"]) == ["Total 5,896.00 7,573.20 +1,677.20 and 10 unpriced lines"]
    write_file("features", demo_features.replace("1.8,1.6,1.5", "2,1,2.001"))
    expect printed_for(["F112"])[0] == "F112 pit, 2 x 1 x 2.001 m each - - 1 - - unpriced"
    expect printed_for(["Total"]) == unpriced
  })
}

test "an item with no labor costs its fixed costs, and lends a rate of 0" with scenarios {
  with_demo(() => {
    write_file("quote", demo_quote.replace(`"labor": 40, "fixed": 10`, `"labor": 0, "fixed": 50`))
    expect printed_for(["D1"])[0] == "D1 Ditches m 40 50.00 49 40.82 2,000.00 overrun"
    expect printed_for(["F203"])[0] == "F203 gully, 9 x 0.7 x 0.4 m m - - 9 0.00 0.00 derived"
    expect printed_for(["Total"], "{with_agreed} --final") == ["Total 5,896.00 11,616.20 +5,720.20"]
  })
}
