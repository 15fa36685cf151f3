import ./samples { agreements_of }

test "work, units and headings are read as names are" {
  typed = "Price, UNIT ,Covers,Work,Agreement,Notes,KG_per_box\r\n"
    + "120, Box\u{200b},leather, STORAGE ,A1,by phone,0.25\r\n,,,,,,\r\n0,M3,pit,Excavation,A2,, \r\n"
  expect read_agreements(typed)
    == agreements_of(["A1,storage,leather,box,120,0.25", "A2,excavation,pit,m3,0,"])
}

test "the column kg_per_box may be left out, but no other" {
  expect read_agreements("agreement,work,covers,unit,price\nA1,excavation,F1,sum,5\n")
    == agreements_of(["A1,excavation,F1,sum,5,"])
  expect read_agreements("agreement,work,covers,unit,price\n").is_empty()
  expect read_agreements("agreement,work,covers,unit,kg_per_box\n") fails MissingColumn {
    heading: "price",
  }
}

test "each kind of work has its own units" {
  (work, units) = each(
    ("excavation", "sum each m m2 m3"),
    ("cleaning", "sum each kg"),
    ("reporting", "sum each kg"),
    ("storage", "sum each kg box"),
  )
  unit = each("sum", "each", "m", "m2", "m3", "kg", "box", "day", "")
  row = "A1,{work},x,{unit},1,{if unit == "box" { "5" } else { "" }}"
  if units.words().has(unit) {
    expect agreements_of([row]).map(read => "{read.work} {read.unit}") == ["{work} {unit}"]
  } else {
    expect agreements_of([row]) fails csv.RecordError { line: 2, .. }
  }
}

test "a row with a cell that's missing, impossible or out of place is refused" {
  row = each(
    " ,storage,leather,kg,1,",
    "A1,drawing,leather,kg,1,",
    "A1,storage,,kg,1,",
    "A1,storage,leather,kg,,",
    "A1,storage,leather,kg,-1,",
    "A1,storage,leather,kg,1.005,",
    "A1,storage,leather,kg,1,5",
    "A1,storage,leather,box,1,",
    "A1,storage,leather,box,1,0",
    "A1,storage,leather,box,1,0.0005",
  )
  expect agreements_of(["A0,cleaning,leather,kg,1,", row]) fails csv.RecordError { line: 3, .. }
}

test "ditto marks don't hide an agreement" {
  expect agreements_of([
    "A1,cleaning,leather,each,35,",
    `A2,reporting,",sum,180,`,
    `A3,storage,",kg,120,`,
  ]) fails JoinedRows { line: 3 }
}
