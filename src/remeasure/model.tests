// Compares whole accounts with a slow model, which is written from README.md in whole numbers
// (pennies, millimeters and grams) and calls nothing of the library's.

import ./quotes { read_quote }
import ./records { Records }
import ./remeasure { revise }
import ./samples { bags_of, features_of, summaries }

type Kind = pit | posthole | ditch | gully | layer | kiln
type Stuff = pottery | brick | tile | leather
type Counted = each | m | m2

table Top | mm: Int {
  surface | 0
  half    | 500
  meter   | 1000
}

table Soil | liters: Int {
  scrape   | 250
  small    | 400
  middling | 500
  large    | 1600
}

table Side | mm: Int {
  narrow   | 333
  half     | 500
  past     | 501
  meter    | 1000
  long     | 2000
}

type Few = Int where 1 <= it <= 6
type Pennies = Int where 0 <= it <= 9999
type BasisPoints = Int where 0 <= it <= 10_000
type Grams = Int where 1 <= it <= 3000

type Thousandths = Int where 0 <= it <= 6000
type Ratio = Int where 1000 <= it <= 6000

data Split { labor: Pennies, fixed: Pennies }

// An item of excavation. With no `thickness`, it has no depth limit.
data Bid {
  kind: Kind,
  unit: Counted,
  top: Top,
  thickness: Side?,
  soil: Soil,
  size: Thousandths,
  split: Split,
}

data Allowance { stuff: Stuff, pieces: Few, grams: Grams, per_box: Grams, splits: [Split; 3] }

// The band is in hundredths of a percent, and the ratio in thousandths.
data Deal {
  band: BasisPoints,
  ratio: Ratio,
  bids: List<Bid>,
  allowances: List<Allowance>,
  kind_groups: List<List<Kind>>,
  stuff_groups: List<List<Stuff>>,
}

data Cut { kind: Kind, length: Side, width: Side, depth: Side }
data Find { stuff: Stuff, pieces: Few, grams: Grams }

// A line of the account. The quantity is in thousandths.
data Row { item: Text, quantity: Int, unit: Text, pennies: Int?, records: List<Text> }

fn decimal(n: Int, places: Int) -> Text {
  "{n / 10.pow(places)}.{(n % 10.pow(places)).zero_pad(places)}"
}

fn nearest(top: Int, bottom: Int) -> Int { (2 * top + bottom) / (2 * bottom) }

fn Split.json(self) -> Text {
  rate = decimal(@labor + @fixed, 2)
  "\{\"rate\": {rate}, \"labor\": {decimal(@labor, 2)}, \"fixed\": {decimal(@fixed, 2)}}"
}

fn Bid.quantity(self) -> Int {
  if @unit == :each { @size % 7 * 1000 } else { @size }
}

// An item that's quoted with a quantity of 0 has no fixed costs.
fn Bid.price(self) -> Split {
  if @quantity() == 0 { Split { ..@split, fixed: 0 } } else { @split }
}

fn Bid.takes(self, kind: Kind, depth: Int) -> Bool {
  kind == @kind and depth > @top.mm and depth <= @top.mm + (@thickness?.mm else depth)
}

fn Bid.competes_with(self, other: Bid) -> Bool {
  Top.all.any(top => @takes(@kind, top.mm + 1) and other.takes(@kind, top.mm + 1))
}

// Leaves out each item or material that competes with an earlier one.
fn Deal.sound(self) -> Deal {
  var bids = List<Bid>(), allowances = List<Allowance>()
  for bid in @bids {
    if not bids.any(kept => kept.competes_with(bid)) { bids.push(bid) }
  }

  for allowance in @allowances {
    if not allowances.any(kept => kept.stuff == allowance.stuff) { allowances.push(allowance) }
  }

  Deal { ..self, bids, allowances }
}

// The quote spells kinds and materials in capitals, and the registers don't.
fn Deal.json(self) -> Text {
  var items = List<Text>(), finds = List<Text>()
  for at, bid in @bids {
    limit = bid.thickness.map(side => `"depth_up_to": ` + decimal(bid.top.mm + side.mm, 3) + ",")
    items.push("""
      \{"code": "I{at}", "kind": "{bid.kind.name.upper_ascii()}", "unit": "{bid.unit.name}",
        "deeper_than": {decimal(bid.top.mm, 3)}, {limit else ""}
        "m3_per_unit": {decimal(bid.soil.liters, 3)},
        "quantity": {decimal(bid.quantity(), 3)}, "price": {bid.price().json()}}
      """)
  }

  for at, allowed in @allowances {
    finds.push("""
      \{"code": "M{at}", "material": "{allowed.stuff.name.upper_ascii()}",
        "pieces": {allowed.pieces},
        "kg": {decimal(allowed.grams, 3)}, "kg_per_box": {decimal(allowed.per_box, 3)},
        "cleaning": {allowed.splits[0].json()}, "reporting": {allowed.splits[1].json()},
        "storage": {allowed.splits[2].json()}}
      """)
  }

  groups = @kind_groups.map(group => group.map(kind => "\"{kind.name}\""))
    + @stuff_groups.map(group => group.map(stuff => "\"{stuff.name}\""))
  lists = groups.map(group => "[{group.join(",")}]").join(",")
  """
    \{"band_percent": {decimal(@band, 2)}, "items": [{items.join(",")}],
      "finds": [{finds.join(",")}],
      "comparable": \{"groups": [{lists}], "max_size_ratio": {decimal(@ratio, 3)}}}
    """
}

// Finds the edge of the band by walking from the quoted quantity toward the measured one.
fn Deal.remeasured(self, split: Split, quoted: Int, measured: Int, unit: Str) -> Int {
  step = (measured - quoted).sign() * if unit == "each" or unit == "box" { 1000 } else { 1 }
  var edge = quoted
  while edge != measured and (edge + step - quoted).abs() * 10_000 <= quoted * @band {
    edge += step
  }

  at_edge = nearest(edge * (split.labor + split.fixed), 1000)
  if edge == measured { return at_edge }
  at_cost = nearest(measured * split.labor, 1000) + nearest(quoted * split.fixed, 1000)
  if measured > quoted { max(at_cost, at_edge) } else { min(at_cost, at_edge) }
}

fn times_apart(a: Int, b: Int) -> Int { max((1000 * a).ceil_div(b), (1000 * b).ceil_div(a)) }

fn Cut.quantity(self, bid: Bid) -> Int {
  match bid.unit {
    :each => 1000
    :m => @length.mm
    :m2 => nearest(@length.mm * @width.mm, 1000)
  }
}

fn Cut.soil(self, bid: Bid) -> Int {
  whole = @length.mm * @width.mm * @depth.mm
  match bid.unit {
    :each => whole
    :m => whole * 1000 / @length.mm
    :m2 => whole * 1_000_000 / (@length.mm * @width.mm)
  }
}

fn Deal.excavation(self, cuts: [Cut]) -> List<Row> {
  var rows = List<Row>()
  for position, bid in @bids {
    var quantity = 0, records = List<Text>()
    for at, cut in cuts {
      if bid.takes(cut.kind, cut.depth.mm) {
        quantity += cut.quantity(bid)
        records.push("F{at}")
      }
    }

    pennies = @remeasured(bid.price(), bid.quantity(), quantity, bid.unit.name)
    rows.push(Row { item: "I{position}", quantity, unit: bid.unit.name, pennies, records })
  }

  for at, cut in cuts {
    if not @bids.any(bid => bid.takes(cut.kind, cut.depth.mm)) {
      rows.push(@unlisted_cut("F{at}", cut))
    }
  }

  rows
}

fn Cut.apart(self, bid: Bid) -> Int { times_apart(@soil(bid), bid.soil.liters * 1_000_000) }

fn positions(count: Int) -> List<Int> { List.filled_by(count, at => at) }

fn Deal.unlisted_cut(self, number: Str, cut: Cut) -> Row {
  unpriced = Row { item: number, quantity: 1000, unit: "each", pennies: none, records: [number] }
  kin = positions(@bids.size).filter(at => {
    kind = @bids[at].kind
    kind == cut.kind or @kind_groups.any(group => group.has(kind) and group.has(cut.kind))
  })

  ranked = kin
    .filter(at => cut.apart(@bids[at]) <= @ratio)
    .sorted_by(at => (@bids[at].kind != cut.kind, cut.apart(@bids[at])))
  closest = ranked.first() else return unpriced
  bid = @bids[closest]
  rate = nearest(bid.split.labor * cut.soil(bid), bid.soil.liters * 1_000_000)
  quantity = cut.quantity(bid)
  Row { ..unpriced, quantity, unit: bid.unit.name, pennies: nearest(rate * quantity, 1000) }
}

fn Allowance.quantities(self, pieces: Int, grams: Int) -> [Int; 3] {
  [grams, pieces * 1000, grams.ceil_div(@per_box) * 1000]
}

fn Allowance.apart(self, pieces: Int, grams: Int) -> Int {
  times_apart(grams * @pieces, @grams * pieces)
}

// `work` is 0 for cleaning, 1 for reporting and 2 for storage.
fn Deal.finds(self, finds: [Find], work: Int) -> List<Row> {
  var order = @allowances.map(allowance => allowance.stuff)
  for find in finds { order.push_unique(find.stuff) }
  units: List<Text> = ["kg", "each", "box"]
  unit = units[work]

  order.map(stuff => {
    var pieces = 0, grams = 0, records = List<Text>()
    for at, find in finds {
      if find.stuff == stuff {
        pieces += find.pieces
        grams += find.grams
        records.push("B{at}")
      }
    }

    if @allowances.find_where(each => each.stuff == stuff) is some(at) {
      own = @allowances[at]
      quantity = own.quantities(pieces, grams)[work]
      quoted = own.quantities(own.pieces, own.grams)[work]
      pennies = @remeasured(own.splits[work], quoted, quantity, unit)
      return Row { item: "M{at}", quantity, unit, pennies, records }
    }

    kin = positions(@allowances.size).filter(at => {
      @stuff_groups.any(group => group.has(@allowances[at].stuff) and group.has(stuff))
    })

    ranked = kin
      .filter(at => @allowances[at].apart(pieces, grams) <= @ratio)
      .sorted_by(at => @allowances[at].apart(pieces, grams))
    if ranked.first() is some(at) {
      closest = @allowances[at]
      quantity = closest.quantities(pieces, grams)[work]
      pennies = nearest(closest.splits[work].labor * quantity, 1000)
      return Row { item: stuff.name, quantity, unit, pennies, records }
    }

    by_weight = Row { item: stuff.name, quantity: grams, unit: "kg", pennies: none, records }
    if work == 1 { Row { ..by_weight, quantity: pieces * 1000, unit } } else { by_weight }
  })
}

fn Row.summary(self) -> Text {
  amount = @pennies.map(pennies => decimal(pennies, 2)) else "unpriced"
  "{@item} {decimal(@quantity, 3)} {@unit} {amount} [{@records.join(" ")}]"
}

fn records_of(cuts: [Cut], finds: [Find]) -> Records {
  var features = List<Text>(), bags = List<Text>()
  for at, cut in cuts {
    sides = [cut.length, cut.width, cut.depth].map(side => decimal(side.mm, 3))
    features.push("F{at},{cut.kind.name},{sides.join(",")}")
  }

  for at, find in finds {
    bags.push("B{at},{find.stuff.name},{find.pieces},{decimal(find.grams, 3)}")
  }

  Records.new(features_of(features), bags_of(bags))
}

test "the account matches the model" (draft: Deal, cuts: List<Cut>, finds: List<Find>) {
  deal = draft.sound()
  account = revise(read_quote(deal.json()), records_of(cuts, finds))
  expected = [
    deal.excavation(cuts),
    deal.finds(finds, 0),
    deal.finds(finds, 1),
    deal.finds(finds, 2),
  ]
  for at, rows in expected {
    expect summaries(account.sections[at].lines) == rows.map(row => row.summary())
  }

  expect account.total.revised.units == expected.sum(rows => rows.sum(row => row.pennies else 0))
}

test "the order of the records doesn't change the total" (
  deal: Deal,
  cuts: List<Cut>,
  finds: List<Find>,
) {
  quote = read_quote(deal.sound().json())
  expect revise(quote, records_of(cuts, finds)).total
    == revise(quote, records_of(cuts.reversed(), finds.reversed())).total
}

test "a quote is refused just when two of its items or materials compete" (deal: Deal) {
  if deal == deal.sound() {
    expect read_quote(deal.json()) succeeds
  } else {
    expect read_quote(deal.json()) fails :overlap(_, _) | :repeated_material(_)
  }
}
