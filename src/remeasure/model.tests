// Compares whole accounts with a slow model, which is written from README.md in whole numbers
// (pennies, millimeters and grams) and calls nothing of the library's.

import ./quotes { read_quote }
import ./records { Records }
import ./remeasure { revise }
import ./samples { bags_of, features_of, summaries }

table Kind | group: Int {
  pit      | 1
  posthole | 1
  ditch    | 2
  gully    | 2
  layer    | 1
  kiln     | 3
}

table Stuff | group: Int {
  pottery   | 4
  brick     | 4
  tile      | 4
  leather   | 5
}

// The quote always has these items. Their quantities and rates are generated.
table Listed | kind: Kind | unit: Str | over: Int | up_to: Int | liters: Int {
  shallow    | :pit       | "each"    | 0         | 500        | 400
  deep       | :pit       | "each"    | 500       | 1000       | 1600
  ditches    | :ditch     | "m"       | 0         | 1000       | 500
  layers     | :layer     | "m2"      | 0         | 500        | 250
}

table Side | mm: Int {
  narrow   | 333
  half     | 500
  past     | 501
  meter    | 1000
  long     | 2000
}

type Few = Int where 1 <= it <= 6
type Pennies = Int where 0 <= it <= 9999
type Percent = Int where 0 <= it <= 100
type Grams = Int where 1 <= it <= 3000

data Split { labor: Pennies, fixed: Pennies }
data Bid { quantity: Few, split: Split }
data Allowance { pieces: Few, grams: Grams, per_box: Grams, splits: [Split; 3] }
data Deal { band: Percent, ratio: Few, bids: [Bid; 4], allowances: [Allowance; 2] }
data Cut { kind: Kind, length: Side, width: Side, depth: Side }
data Find { stuff: Stuff, pieces: Few, grams: Grams }

// A line of the account. The quantity is in thousandths.
data Row { item: Text, quantity: Int, unit: Text, pennies: Int?, records: List<Text> }

fn decimal(n: Int, places: Int) -> Text {
  "{n / 10.pow(places)}.{(n % 10.pow(places)).zero_pad(places)}"
}

fn nearest(top: Int, bottom: Int) -> Int { (2 * top + bottom) / (2 * bottom) }

fn Split.json(self) -> Text {
  rate = decimal(@labor + @fixed, 2)
  "\{\"rate\": {rate}, \"labor\": {decimal(@labor, 2)}, \"fixed\": {decimal(@fixed, 2)}}"
}

fn Deal.json(self) -> Text {
  items = Listed.all.map(item => {
    bid = @bids[Int(item)]
    """
      \{"code": "{item.name}", "kind": "{item.kind.name}", "unit": "{item.unit}",
        "deeper_than": {decimal(item.over, 3)}, "depth_up_to": {decimal(item.up_to, 3)},
        "m3_per_unit": {decimal(item.liters, 3)},
        "quantity": {bid.quantity}, "price": {bid.split.json()}}
      """
  })

  finds = Stuff.all[..2].map(stuff => {
    allowed = @allowances[Int(stuff)]
    """
      \{"code": "{stuff.name}", "material": "{stuff.name}", "pieces": {allowed.pieces},
        "kg": {decimal(allowed.grams, 3)}, "kg_per_box": {decimal(allowed.per_box, 3)},
        "cleaning": {allowed.splits[0].json()}, "reporting": {allowed.splits[1].json()},
        "storage": {allowed.splits[2].json()}}
      """
  })

  groups = `[["pit", "posthole", "layer"], ["ditch", "gully"], ["pottery", "brick", "tile"]]`
  """
    \{"band_percent": {@band}, "items": [{items.join(",")}], "finds": [{finds.join(",")}],
      "comparable": \{"groups": {groups}, "max_size_ratio": {@ratio}}}
    """
}

// Finds the edge of the band by walking from the quoted quantity toward the measured one.
fn Deal.remeasured(self, split: Split, quoted: Int, measured: Int, unit: Str) -> Int {
  step = (measured - quoted).sign() * if unit == "each" or unit == "box" { 1000 } else { 1 }
  var edge = quoted
  while edge != measured and (edge + step - quoted).abs() * 100 <= quoted * @band { edge += step }

  at_edge = nearest(edge * (split.labor + split.fixed), 1000)
  if edge == measured { return at_edge }
  at_cost = nearest(measured * split.labor, 1000) + nearest(quoted * split.fixed, 1000)
  if measured > quoted { max(at_cost, at_edge) } else { min(at_cost, at_edge) }
}

fn times_apart(a: Int, b: Int) -> Int { max((1000 * a).ceil_div(b), (1000 * b).ceil_div(a)) }

fn Cut.is_under(self, item: Listed) -> Bool {
  @kind == item.kind and item.over < @depth.mm <= item.up_to
}

fn Cut.quantity(self, item: Listed) -> Int {
  match item {
    :shallow | :deep => 1000
    :ditches => @length.mm
    :layers => nearest(@length.mm * @width.mm, 1000)
  }
}

fn Cut.soil(self, item: Listed) -> Int {
  whole = @length.mm * @width.mm * @depth.mm
  match item {
    :shallow | :deep => whole
    :ditches => whole * 1000 / @length.mm
    :layers => whole * 1_000_000 / (@length.mm * @width.mm)
  }
}

fn Deal.excavation(self, cuts: [Cut]) -> List<Row> {
  var rows = List<Row>()
  for item in Listed.all {
    var quantity = 0, records = List<Text>()
    for at, cut in cuts {
      if cut.is_under(item) {
        quantity += cut.quantity(item)
        records.push("F{at}")
      }
    }

    bid = @bids[Int(item)]
    pennies = @remeasured(bid.split, bid.quantity * 1000, quantity, item.unit)
    rows.push(Row { item: item.name, quantity, unit: item.unit, pennies, records })
  }

  for at, cut in cuts {
    if not Listed.all.any(item => cut.is_under(item)) { rows.push(@unlisted_cut("F{at}", cut)) }
  }

  rows
}

fn Cut.apart(self, item: Listed) -> Int { times_apart(@soil(item), item.liters * 1_000_000) }

fn Deal.unlisted_cut(self, number: Str, cut: Cut) -> Row {
  unpriced = Row { item: number, quantity: 1000, unit: "each", pennies: none, records: [number] }
  ranked = Listed.all
    .filter(item => item.kind.group == cut.kind.group and cut.apart(item) <= @ratio * 1000)
    .sorted_by(item => (item.kind != cut.kind, cut.apart(item)))
  item = ranked.first() else return unpriced
  rate = nearest(@bids[Int(item)].split.labor * cut.soil(item), item.liters * 1_000_000)
  quantity = cut.quantity(item)
  Row { ..unpriced, quantity, unit: item.unit, pennies: nearest(rate * quantity, 1000) }
}

fn Allowance.quantities(self, pieces: Int, grams: Int) -> [Int; 3] {
  [grams, pieces * 1000, grams.ceil_div(@per_box) * 1000]
}

fn Allowance.apart(self, pieces: Int, grams: Int) -> Int {
  times_apart(grams * @pieces, @grams * pieces)
}

// `work` is 0 for cleaning, 1 for reporting and 2 for storage.
fn Deal.finds(self, finds: [Find], work: Int) -> List<Row> {
  var order = copy Stuff.all[..2]
  for find in finds { order.push_unique(find.stuff) }
  units: List<Text> = ["kg", "each", "box"]
  unit = units[work]

  order.map(stuff => {
    var pieces = 0, grams = 0, records = List<Text>()
    for at, find in finds {
      if find.stuff == stuff {
        pieces += find.pieces
        grams += find.grams
        records.push("B{at}")
      }
    }

    if @allowances.get(Int(stuff)) is some(own) {
      quantity = own.quantities(pieces, grams)[work]
      quoted = own.quantities(own.pieces, own.grams)[work]
      pennies = @remeasured(own.splits[work], quoted, quantity, unit)
      return Row { item: stuff.name, quantity, unit, pennies, records }
    }

    closest = @allowances.sorted_by(each => each.apart(pieces, grams))[0]
    if stuff.group == Stuff.pottery.group and closest.apart(pieces, grams) <= @ratio * 1000 {
      quantity = closest.quantities(pieces, grams)[work]
      pennies = nearest(closest.splits[work].labor * quantity, 1000)
      return Row { item: stuff.name, quantity, unit, pennies, records }
    }

    by_weight = Row { item: stuff.name, quantity: grams, unit: "kg", pennies: none, records }
    if work == 1 { Row { ..by_weight, quantity: pieces * 1000, unit } } else { by_weight }
  })
}

fn Row.summary(self) -> Text {
  amount = @pennies.map(pennies => decimal(pennies, 2)) else "unpriced"
  "{@item} {decimal(@quantity, 3)} {@unit} {amount} [{@records.join(" ")}]"
}

fn records_of(cuts: [Cut], finds: [Find]) -> Records {
  var features = List<Text>(), bags = List<Text>()
  for at, cut in cuts {
    sides = [cut.length, cut.width, cut.depth].map(side => decimal(side.mm, 3))
    features.push("F{at},{cut.kind.name},{sides.join(",")}")
  }

  for at, find in finds {
    bags.push("B{at},{find.stuff.name},{find.pieces},{decimal(find.grams, 3)}")
  }

  Records.new(features_of(features), bags_of(bags))
}

test "the account matches the model" (deal: Deal, cuts: List<Cut>, finds: List<Find>) {
  account = revise(read_quote(deal.json()), records_of(cuts, finds))
  expected = [
    deal.excavation(cuts),
    deal.finds(finds, 0),
    deal.finds(finds, 1),
    deal.finds(finds, 2),
  ]
  for at, rows in expected {
    expect summaries(account.sections[at].lines) == rows.map(row => row.summary())
  }

  expect account.total.revised.units == expected.sum(rows => rows.sum(row => row.pennies else 0))
}

test "the order of the records doesn't change the total" (
  deal: Deal,
  cuts: List<Cut>,
  finds: List<Find>,
) {
  quote = read_quote(deal.json())
  expect revise(quote, records_of(cuts, finds)).total
    == revise(quote, records_of(cuts.reversed(), finds.reversed())).total
}
