// What the command makes of mistakes in the files.

import remeasure/samples { bag_headings }
import server/scenarios { run_command, write_file }
import ../main {
  demo_features, demo_finds, demo_quote, failure, files, printed_for, with_agreed, with_demo,
  write_agreed,
}

test "a mistake in the input is named, and no account is printed" with scenarios {
  with_demo(() => {
    write_file("features", demo_features + "f101,pit,1,1,1,\n")
    expect run_command(files) == failure(1, "feature f101 is recorded twice")
    write_file("features", demo_features.replace("0.35", "-0.35"))
    expect run_command(files) == failure(1, "features: depth: must be more than 0, on line 2")
    write_file("features", demo_features.replace("0.25,", `0.25,"`).replace("0.45,", `0.45,"`))
    expect run_command(files) == failure(
      1,
      "features: a quote mark on line 5 joins rows (write out a ditto, or put a note on one line)",
    )
    write_file("quote", demo_quote.replace(`"deeper_than": 0.5`, `"deeper_than": 0.4`))
    expect run_command(files)
      == failure(1, "quote: items P1 and P2 cover the same kind at the same depth")
  })
}

test "a register that isn't UTF-8 can't be read, and one with bare CRs is refused" with scenarios {
  with_demo(() => {
    write_file("features", demo_features.bytes.replace("charcoal", [0xe9]))
    expect run_command(files) == failure(2, `"features": it isn't UTF-8 text`)
    write_file("features", demo_features.replace("\n", "\r"))
    expect run_command(files) == failure(
      1,
      "features: a CR isn't followed by an LF, on line 1 (a line has to end in LF or CRLF)",
    )
  })
}

// Ditto marks and stray quotes

const with_dittos = """
  feature,kind,length,width,depth,area,dug by,date
  F1,ditch,10,1,0.6,A,JS,4 Jan
  F2,ditch,10,1,0.6,",","
  F3,ditch,25,1,0.6,",","
  """

const with_long_note = """
  feature,kind,length,width,depth,notes
  F1,ditch,10,1,0.6,"ash, bone
  silt, flint, clay, chalk, sand"
  F2,ditch,35,1,0.6,
  """

// The file, what's typed in it, and the line on which the joined row starts.
const joined_registers: List<(Text, Text, Int)> = [
  ("features", with_dittos, 3),
  ("features", with_long_note.replace("sand", "sand, peat"), 2),
  (
    "finds",
    """
      bag,site,area,feature,material,pieces,kg
      B1,ML27,A,F101,pottery,210,3.15
      B2,",",",pottery,385,6.2
      B3,",",",pottery,640,11.48
      """,
    3,
  ),
  (
    "agreed",
    """
      agreement,work,covers,unit,price,for us,for client,date
      A1,excavation,F402,sum,3200,",","
      A6,excavation,F112,sum,900,",","
      """,
    2,
  ),
  (
    "features",
    """
      feature,kind,length,width,depth,"notes
      F1,ditch,10,1,0.6,
      F2,ditch,10,1,0.6,nail 6"
      F3,ditch,25,1,0.6,
      """,
    1,
  ),
  (
    "features",
    """
      feature,kind,length,width,depth,notes
      F1,ditch,10,1,0.6,"ash, bone
      F2,ditch,25,1,0.6,nail 6"
      """,
    2,
  ),
]

test "a register is refused where quote marks join two full lines" with scenarios {
  with_demo(() => {
    (file, typed, line) = joined_registers[each(0..joined_registers.size)]
    write_agreed([])
    write_file(file, typed)
    expect run_command(with_agreed) == failure(
      1,
      "{file}: a quote mark on line {line} joins rows (write out a ditto, or put a note on one line)",
    )
  })
}

test "dittos that are written out or quoted are read, as are shorter lines of a cell"
    with scenarios {
  with_demo(() => {
    write_file("finds", "{bag_headings}\n")
    write_file(
      "features",
      each(
        with_dittos.replace(`",","`, "A,JS,4 Jan"),
        with_dittos.replace(`"`, `""""`),
        with_long_note,
        with_long_note.replace("notes", "\"dug\nby\""),
      ),
    )
    expect printed_for(["D1"]) == ["D1 Ditches m 40 50.00 45 50.00 2,250.00 within band"]
    expect printed_for(["Total"], "{files} --final") == ["Total 5,896.00 3,152.00 -2,744.00"]
  })
}

// Control characters

test "a control character doesn't get a feature or a bag charged twice" with scenarios {
  with_demo(() => {
    unseen = each("\u{1f}", "\u{0}", "\u{7f}", "\u{9d}")
    (file, typed, record) = each(
      ("features", "{demo_features}F201{unseen},ditch,31.5,1.3,0.6,\n", "feature F201"),
      ("finds", "{demo_finds}B3{unseen},F112,pottery,640,11.48\n", "bag B3"),
    )
    write_file(file, typed)
    result = run_command("{with_agreed} --final")
    expect result.exit_code == 1 and result.stdout == ""
    expect result.stderr.starts_with("remeasure: {record}")
      and result.stderr.ends_with(" is recorded twice\n")
  })
}

test "a control character changes no kind, and isn't a number by itself" with scenarios {
  with_demo(() => {
    write_file("features", demo_features.replace("F201,ditch", "F201,ditch\u{1f}"))
    expect printed_for(["D1"], "{files} --records").has("D1 excavation F201, F202")
    expect printed_for(["Total"], "{with_agreed} --final") == ["Total 5,896.00 12,120.20 +6,224.20"]
    write_file("features", demo_features.replace("F201", "\u{1f}"))
    expect run_command(files) == failure(1, "features: feature: can't be blank, on line 14")
  })
}

test "a tab in a number is a space, and a space isn't nothing" with scenarios {
  with_demo(() => {
    write_file("features", demo_features + "F 201,pit,1,1,0.4,\n")
    expect run_command(files).exit_code == 0
    write_file("features", demo_features + "F\t201,pit,1,1,0.4,\nF 201,pit,1,1,0.4,\n")
    expect run_command(files) == failure(1, "feature F 201 is recorded twice")
  })
}
