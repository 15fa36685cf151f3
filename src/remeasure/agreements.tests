import ./quotes { read_quote }
import ./samples {
  agreement_headings, agreements_of, bags_of, features_of, finds_quote, sample_quote,
}

// The reason for which these agreements are refused, if they are.
fn refusal(rows: [Text], quote: Str = sample_quote) -> Text? {
  features = features_of(["F1,pit,1,1,0.3", "F2,pit,2,2,2", "kiln,kiln,1,1,1"])
  found = Records.new(features, bags_of(["B1,leather,1,1", "B2,pottery,1,1"]))
  Agreements.new(agreements_of(rows)).check_against(read_quote(quote), found) catch Unusable(e) {
    return "{e}"
  }

  none
}

// Reading the register

test "work, units and headings are read as names are" {
  typed = "Price, UNIT ,Covers,Work,Agreement,Notes,KG_per_box\r\n"
    + "120, Box\u{200b},leather, STORAGE ,A1,by phone,0.25\r\n,,,,,,\r\n0,M3,pit,Excavation,A2,, \r\n"
  expect read_agreements(typed)
    == agreements_of(["A1,storage,leather,box,120,0.25", "A2,excavation,pit,m3,0,"])
}

test "the column kg_per_box may be left out, but no other" {
  expect read_agreements("{agreement_headings}\nA1,excavation,F1,sum,5\n")
    == agreements_of(["A1,excavation,F1,sum,5,"])
  expect read_agreements("{agreement_headings}\n").is_empty()
  expect read_agreements("agreement,work,covers,unit,kg_per_box\n") fails MissingColumn {
    heading: "price",
  }
}

test "each kind of work has its own units" {
  (work, units) = each(
    ("excavation", "sum each m m2 m3"),
    ("cleaning", "sum each kg"),
    ("reporting", "sum each kg"),
    ("storage", "sum each kg box"),
  )
  unit = each("sum", "each", "m", "m2", "m3", "kg", "box", "day", "")
  row = "A1,{work},x,{unit},1,{if unit == "box" { "5" } else { "" }}"
  if units.words().has(unit) {
    expect agreements_of([row]).map(read => "{read.work} {read.unit}") == ["{work} {unit}"]
  } else {
    expect agreements_of([row]) fails csv.RecordError { line: 2, .. }
  }
}

test "a row with a cell that's missing, impossible or out of place is refused" {
  row = each(
    " ,storage,leather,kg,1,",
    "A1,drawing,leather,kg,1,",
    "A1,storage,,kg,1,",
    "A1,storage,leather,kg,,",
    "A1,storage,leather,kg,-1,",
    "A1,storage,leather,kg,1.005,",
    "A1,storage,leather,kg,1,5",
    "A1,storage,leather,box,1,",
    "A1,storage,leather,box,1,0",
    "A1,storage,leather,box,1,0.0005",
  )
  expect agreements_of(["A0,cleaning,leather,kg,1,", row]) fails csv.RecordError { line: 3, .. }
}

// Checking agreements against each other

test "a reference is used once, however it's typed" {
  expect refusal(["A1,excavation,F2,sum,1,", "a1 ,cleaning,leather,kg,1,"])
    == "the reference a1 is used for two agreements"
}

test "a feature, a kind and a work on a material each have one agreement" {
  (first, second) = each(
    ("excavation,F2,sum", "excavation,f2,sum"),
    ("excavation,well,each", "excavation,Well,m3"),
    ("cleaning,leather,sum", "cleaning,Leather,kg"),
  )
  expect refusal(["A1,{first},1,", "A2,storage,leather,kg,1,", "A3,{second},1,"])
    == "agreements A1 and A3 price the same work"
}

test "a feature, a kind and a material may share a name" {
  expect refusal(["A1,excavation,kiln,sum,1,", "A2,excavation,kiln,m,1,", "A3,storage,kiln,kg,1,"])
    is none
}

// Checking them against the quote and the records

test "a sum needs its feature or material, and a rate doesn't" {
  (work, covers) = each(("excavation", "F3"), ("excavation", "leather"), ("storage", "F2"))
  expect refusal(["A1,{work},{covers},sum,1,"])
    == "agreement A1 is a sum for {covers}, which isn't a recorded feature or material"
  expect refusal(["A1,{work},{covers},each,1,"]) is none
}

test "a quoted feature can't have a sum, but its kind may have a rate" {
  expect refusal(["A1,excavation,f1,sum,1,"])
    == "agreement A1 is for f1, which the quote already covers"
  expect refusal(["A1,excavation,F2,sum,1,", "A2,excavation,pit,each,1,"]) is none
}

test "a quoted material can't have an agreement, even if none of it was found" {
  material = each("Pottery", "brick")
  expect refusal(["A1,reporting,{material},{each("sum", "kg")},1,"], finds_quote)
    == "agreement A1 is for {material}, which the quote already covers"
}
