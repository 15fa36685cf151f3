// Compares whole accounts with a slow model, which is written from README.md in whole numbers
// (pennies, millimeters and grams) and calls nothing of the library's.

import json
import sim
import ./agreements { Agreement, Unusable }
import ./lines { Line }
import ./quotes { read_quote }
import ./records { Records }
import ./remeasure { Account, revise }
import ./report
import ./samples { agreements_of, bags_of, features_of }

type Kind = pit | posthole | ditch | gully | layer | kiln
type Stuff = pottery | brick | tile | leather
type Counted = each | m | m2

table Top | mm: Int {
  surface | 0
  half    | 500
  meter   | 1000
}

table Soil | liters: Int {
  scrape   | 250
  small    | 400
  middling | 500
  large    | 1600
}

table Side | mm: Int {
  narrow   | 333
  half     | 500
  past     | 501
  meter    | 1000
  long     | 2000
}

type Few = Int where 1 <= it <= 6
type Pennies = Int where 0 <= it <= 9999
type BasisPoints = Int where 0 <= it <= 10_000
type Grams = Int where 1 <= it <= 3000

type Thousandths = Int where 0 <= it <= 6000
type Ratio = Int where 1000 <= it <= 6000

data Split { labor: Pennies, fixed: Pennies }

// An item of excavation. With no `thickness`, it has no depth limit, and with no `most`, no
// size limit.
data Bid {
  kind: Kind,
  also: [Kind?; 2],
  unit: Counted,
  top: Top,
  thickness: Side?,
  soil: Soil,
  most: Soil?,
  size: Thousandths,
  split: Split,
}

data Allowance {
  stuff: Stuff,
  also: [Stuff?; 2],
  pieces: Few,
  grams: Grams,
  per_box: Grams,
  splits: [Split; 3],
}

// The band is in hundredths of a percent, and the ratio in thousandths.
data Deal {
  band: BasisPoints,
  ratio: Ratio,
  bids: List<Bid>,
  allowances: List<Allowance>,
  kind_groups: List<List<Kind>>,
  stuff_groups: List<List<Stuff>>,
}

data Cut { kind: Kind, length: Side, width: Side, depth: Side }
data Find { stuff: Stuff, pieces: Few, grams: Grams }

// In the order of the account's sections.
table Work   | title: Str {
  excavation | "Excavation"
  cleaning   | "Cleaning of finds"
  reporting  | "Reporting on finds"
  storage    | "Storage of finds"
}

// The work on finds, in the order of an allowance's `splits`.
table Task  | work: Work | unit: Str {
  cleaning  | :cleaning  | "kg"
  reporting | :reporting | "each"
  storage   | :storage   | "box"
}

type Dug = each | m | m2 | m3
type Handled = sum | each | kg
type Position = Int where 0 <= it <= 5

// An agreement. `rated_cut` is a rate for a feature's number, and `boxes` a rate for storage, with
// the grams that a box holds.
data Pact { scope: Scope, price: Pennies }

type Scope =
  | cut(Position)
  | rated_cut(Position, Dug)
  | kind(Kind, Dug)
  | stuff(Stuff, Task, Handled)
  | boxes(Stuff, Grams)

// A line of the account. The quantity is in thousandths.
data Row {
  item: Text,
  description: Text,
  quantity: Int,
  unit: Text,
  basis: Basis,
  records: List<Text>,
}

type Basis = quoted(Quoted) | agreed(Agreed) | lent(Lent) | open(reason: Text)

data Quoted {
  quantity: Int,
  rate: Int,
  quoted: Int,
  variance: Text,
  new_rate: Int?,
  amount: Int,
  labor: Int,
  fixed: Int,
  held_at: Int?,
}

data Agreed { covers: Text, rate: Int, per_box: Int?, amount: Int }

// `soil` is what was found and what was assumed, in cubic millimeters.
data Lent { lender: Text, labor: Int, soil: (Int, Int)?, rate: Int, amount: Int }

fn decimal(n: Int, places: Int) -> Text {
  "{n / 10.pow(places)}.{(n % 10.pow(places)).zero_pad(places)}"
}

fn short(n: Int, places: Int) -> Text { decimal(n, places).without_trailing_zeros() }

fn nearest(top: Int, bottom: Int) -> Int { (2 * top + bottom) / (2 * bottom) }

fn Split.json(self) -> Text {
  rate = decimal(@labor + @fixed, 2)
  "\{\"rate\": {rate}, \"labor\": {decimal(@labor, 2)}, \"fixed\": {decimal(@fixed, 2)}}"
}

fn Bid.quantity(self) -> Int {
  if @unit == :each { @size % 7 * 1000 } else { @size }
}

// An item that's quoted with a quantity of 0 has no fixed costs.
fn Bid.price(self) -> Split {
  if @quantity() == 0 { Split { ..@split, fixed: 0 } } else { @split }
}

// In liters. A size limit is never less than the soil that's assumed.
fn Bid.size_limit(self) -> Int? { @most.map(most => max(most.liters, @soil.liters)) }

// Its own name comes first.
fn Bid.names(self) -> List<Kind> { [@kind] + @also.filter_map(kind => kind) }

fn Allowance.names(self) -> List<Stuff> { [@stuff] + @also.filter_map(stuff => stuff) }

fn Bid.takes(self, kind: Kind, depth: Int) -> Bool {
  @names().has(kind) and depth > @top.mm and depth <= @top.mm + (@thickness?.mm else depth)
}

fn Bid.measures(self, cut: Cut) -> Bool {
  is_too_large = @size_limit() is some(liters) and cut.soil(self) > liters * 1_000_000
  @takes(cut.kind, cut.depth.mm) and not is_too_large
}

fn Bid.competes_with(self, other: Bid) -> Bool {
  Kind.all.any(
    kind => Top.all.any(top => @takes(kind, top.mm + 1) and other.takes(kind, top.mm + 1))
  )
}

fn Allowance.competes_with(self, other: Allowance) -> Bool {
  Stuff.all.any(stuff => @names().has(stuff) and other.names().has(stuff))
}

// Leaves out each item or material that competes with an earlier one.
fn Deal.sound(self) -> Deal {
  var bids = List<Bid>(), allowances = List<Allowance>()
  for bid in @bids {
    if not bids.any(kept => kept.competes_with(bid)) { bids.push(bid) }
  }

  for allowance in @allowances {
    if not allowances.any(kept => kept.competes_with(allowance)) { allowances.push(allowance) }
  }

  Deal { ..self, bids, allowances }
}

// The field is left out if there are no other names.
fn also_json(others: [Text]) -> Text {
  if others.is_empty() { return "" }
  `"also": ` + json.encode(others.map(name => name.upper_ascii())) + ","
}

// The quote spells kinds and materials in capitals, and the registers don't.
fn Deal.json(self) -> Text {
  var items = List<Text>(), finds = List<Text>()
  for at, bid in @bids {
    limit = bid.thickness.map(side => `"depth_up_to": ` + decimal(bid.top.mm + side.mm, 3) + ",")
    most = bid.size_limit().map(liters => `"m3_up_to": ` + decimal(liters, 3) + ",")
    items.push("""
      \{"code": "I{at}", "kind": "{bid.kind.name.upper_ascii()}", "unit": "{bid.unit.name}",
        {also_json(bid.names()[1..].map(kind => "{kind}"))}
        "deeper_than": {decimal(bid.top.mm, 3)}, {limit else ""}
        "m3_per_unit": {decimal(bid.soil.liters, 3)}, {most else ""}
        "quantity": {decimal(bid.quantity(), 3)}, "price": {bid.price().json()}}
      """)
  }

  for at, allowed in @allowances {
    finds.push("""
      \{"code": "M{at}", "material": "{allowed.stuff.name.upper_ascii()}",
        {also_json(allowed.names()[1..].map(stuff => "{stuff}"))}
        "pieces": {allowed.pieces},
        "kg": {decimal(allowed.grams, 3)}, "kg_per_box": {decimal(allowed.per_box, 3)},
        "cleaning": {allowed.splits[0].json()}, "reporting": {allowed.splits[1].json()},
        "storage": {allowed.splits[2].json()}}
      """)
  }

  groups = @kind_groups.map(group => group.map(kind => "\"{kind.name}\""))
    + @stuff_groups.map(group => group.map(stuff => "\"{stuff.name}\""))
  lists = groups.map(group => "[{group.join(",")}]").join(",")
  """
    \{"band_percent": {decimal(@band, 2)}, "items": [{items.join(",")}],
      "finds": [{finds.join(",")}],
      "comparable": \{"groups": [{lists}], "max_size_ratio": {decimal(@ratio, 3)}}}
    """
}

// Its work, the name that it covers, and its unit.
fn Pact.terms(self) -> (Work, Text, Text) {
  match @scope {
    :cut(at) => (:excavation, "f{at}", "sum")
    :rated_cut(at, unit) => (:excavation, "f{at}", unit.name)
    :kind(kind, unit) => (:excavation, kind.name.upper_ascii(), unit.name)
    :stuff(stuff, task, unit) => (task.work, stuff.name.upper_ascii(), unit.name)
    :boxes(stuff, _) => (:storage, stuff.name.upper_ascii(), "box")
  }
}

fn Pact.per_box(self) -> Int? {
  if @scope is :boxes(_, grams) { grams } else { none }
}

fn Pact.is_for(self, work: Work, name: Str) -> Bool {
  @terms().0 == work and @terms().1.lower_ascii() == name.lower_ascii()
}

fn register_of(pacts: [Pact]) -> List<Agreement> {
  var rows = List<Text>()
  for at, pact in pacts {
    (work, covers, unit) = pact.terms()
    per_box = pact.per_box().map(grams => decimal(grams, 3)) else ""
    rows.push("A{at},{work.name},{covers},{unit},{decimal(pact.price, 2)},{per_box}")
  }

  agreements_of(rows)
}

fn Deal.allows_for(self, stuff: Stuff) -> Bool { @allowances.any(each => each.names().has(stuff)) }

// Leaves out each agreement that has to be refused.
fn Deal.usable(self, pacts: [Pact], cuts: [Cut], finds: [Find]) -> List<Pact> {
  var kept = List<Pact>()
  for pact in pacts {
    (work, covers, unit) = pact.terms()
    is_allowed = match pact.scope {
      :cut(at) => at < cuts.size and not @bids.any(bid => bid.measures(cuts[at]))
      :rated_cut(at, _) => at >= cuts.size  // No kind is called as a feature is numbered.
      :kind(_, _) => true
      :stuff(stuff, _, _) | :boxes(stuff, _) => {
        is_found = finds.any(find => find.stuff == stuff)
        not @allows_for(stuff) and (is_found or unit != "sum")
      }
    }

    if is_allowed and not kept.any(earlier => earlier.is_for(work, covers)) { kept.push(pact) }
  }

  kept
}

fn Pact.row(self, position: Int, quantity: Int, records: List<Text>) -> Row {
  (_, covers, unit) = @terms()
  amount = nearest(@price * quantity, 1000)
  basis = Basis.agreed(Agreed { covers, rate: @price, per_box: @per_box(), amount })
  Row { item: "A{position}", description: covers, quantity, unit, basis, records }
}

// Finds the edge of the band by walking from the quoted quantity toward the measured one.
fn Deal.remeasured(self, split: Split, quoted: Int, measured: Int, unit: Str) -> Basis {
  step = (measured - quoted).sign() * if unit == "each" or unit == "box" { 1000 } else { 1 }
  var edge = quoted
  while edge != measured and (edge + step - quoted).abs() * 10_000 <= quoted * @band {
    edge += step
  }

  rate = split.labor + split.fixed
  at_edge = nearest(edge * rate, 1000)
  labor = nearest(measured * split.labor, 1000)
  within = Quoted {
    quantity: quoted,
    rate,
    quoted: nearest(quoted * rate, 1000),
    variance: "within_band",
    new_rate: rate,
    amount: at_edge,
    labor,
    fixed: at_edge - labor,
    held_at: none,
  }

  if edge == measured { return :quoted(within) }
  at_cost = labor + nearest(quoted * split.fixed, 1000)
  amount = if measured > quoted { at_cost } else { min(at_cost, at_edge) }
  :quoted(Quoted {
    ..within,
    variance: if measured > quoted { "overrun" } else { "underrun" },
    new_rate: if measured == 0 { none } else { nearest(amount * 1000, measured) },
    amount,
    fixed: amount - labor,
    held_at: if amount == at_cost { none } else { edge },
  })
}

fn left_open(kin: [Int]) -> Basis {
  :open(if kin.is_empty() { "nothing_alike" } else { "too_different" })
}

fn times_apart(a: Int, b: Int) -> Int { max((1000 * a).ceil_div(b), (1000 * b).ceil_div(a)) }

fn Cut.quantity(self, bid: Bid) -> Int {
  match bid.unit {
    :each => 1000
    :m => @length.mm
    :m2 => nearest(@length.mm * @width.mm, 1000)
  }
}

fn Cut.soil(self, bid: Bid) -> Int {
  whole = @length.mm * @width.mm * @depth.mm
  match bid.unit {
    :each => whole
    :m => whole * 1000 / @length.mm
    :m2 => whole * 1_000_000 / (@length.mm * @width.mm)
  }
}

fn Cut.measured(self, unit: Dug) -> Int {
  match unit {
    :each => 1000
    :m => @length.mm
    :m2 => nearest(@length.mm * @width.mm, 1000)
    :m3 => nearest(@length.mm * @width.mm * @depth.mm, 1_000_000)
  }
}

// The positions of the cuts that a rate for this kind takes.
fn Deal.for_a_rate(self, kind: Kind, cuts: [Cut], pacts: [Pact]) -> List<Int> {
  positions(cuts.size).filter(at => {
    cuts[at].kind == kind
      and not @bids.any(bid => bid.measures(cuts[at]))
      and not pacts.any(pact => pact.is_for(:excavation, "F{at}"))
  })
}

fn Deal.excavation(self, cuts: [Cut], pacts: [Pact]) -> List<Row> {
  var rows = List<Row>()
  for position, bid in @bids {
    var quantity = 0, records = List<Text>()
    for at, cut in cuts {
      if bid.measures(cut) {
        quantity += cut.quantity(bid)
        records.push("F{at}")
      }
    }

    rows.push(Row {
      item: "I{position}",
      description: bid.kind.name.upper_ascii(),
      quantity,
      unit: bid.unit.name,
      basis: @remeasured(bid.price(), bid.quantity(), quantity, bid.unit.name),
      records,
    })
  }

  for position, pact in pacts {
    if pact.scope is :cut(at) { rows.push(pact.row(position, 1000, ["F{at}"])) }
    if pact.scope is :rated_cut(_, _) { rows.push(pact.row(position, 0, [])) }
    if pact.scope is :kind(kind, unit) {
      taken = @for_a_rate(kind, cuts, pacts)
      rows.push(
        pact.row(position, taken.sum(at => cuts[at].measured(unit)), taken.map(at => "F{at}"))
      )
    }
  }

  for at, cut in cuts {
    if not rows.any(row => row.records.has("F{at}")) { rows.push(@unlisted_cut("F{at}", cut)) }
  }

  rows
}

fn Cut.apart(self, bid: Bid) -> Int { times_apart(@soil(bid), bid.soil.liters * 1_000_000) }

fn positions(count: Int) -> List<Int> { List.filled_by(count, at => at) }

fn Deal.unlisted_cut(self, number: Str, cut: Cut) -> Row {
  kin = positions(@bids.size).filter(at => @bids[at].names().any(kind => {
    kind == cut.kind or @kind_groups.any(group => group.has(kind) and group.has(cut.kind))
  }))

  ranked = kin
    .filter(at => cut.apart(@bids[at]) <= @ratio)
    .sorted_by(at => (not @bids[at].names().has(cut.kind), cut.apart(@bids[at])))
  size = "{short(cut.length.mm, 3)} x {short(cut.width.mm, 3)} x {short(cut.depth.mm, 3)}"
  unpriced = Row {
    item: number,
    description: "{cut.kind.name}, {size} m",
    quantity: 1000,
    unit: "each",
    basis: left_open(kin),
    records: [number],
  }

  closest = ranked.first() else return unpriced
  bid = @bids[closest]
  soil = (cut.soil(bid), bid.soil.liters * 1_000_000)
  rate = nearest(bid.split.labor * soil.0, soil.1)
  quantity = cut.quantity(bid)
  amount = nearest(rate * quantity, 1000)
  lent = Lent { lender: "I{closest}", labor: bid.split.labor, soil, rate, amount }
  Row { ..unpriced, quantity, unit: bid.unit.name, basis: :lent(lent) }
}

fn Allowance.quantity(self, task: Task, pieces: Int, grams: Int) -> Int {
  match task {
    :cleaning => grams
    :reporting => pieces * 1000
    :storage => grams.ceil_div(@per_box) * 1000
  }
}

fn Allowance.apart(self, pieces: Int, grams: Int) -> Int {
  times_apart(grams * @pieces, @grams * pieces)
}

fn Deal.finds(self, finds: [Find], task: Task) -> List<Row> {
  var order = @allowances.map(allowance => allowance.stuff)
  for find in finds {
    if not @allows_for(find.stuff) { order.push_unique(find.stuff) }
  }

  unit = task.unit
  order.map(stuff => {
    names = @allowances.first_where(each => each.stuff == stuff)?.names() else [stuff]
    var pieces = 0, grams = 0, records = List<Text>()
    for at, find in finds {
      if names.has(find.stuff) {
        pieces += find.pieces
        grams += find.grams
        records.push("B{at}")
      }
    }

    if @allowances.find_where(each => each.stuff == stuff) is some(at) {
      own = @allowances[at]
      quantity = own.quantity(task, pieces, grams)
      quoted = own.quantity(task, own.pieces, own.grams)
      basis = @remeasured(own.splits[Int(task)], quoted, quantity, unit)
      description = stuff.name.upper_ascii()
      return Row { item: "M{at}", description, quantity, unit, basis, records }
    }

    kin = positions(@allowances.size).filter(at => @allowances[at].names().any(name => {
      @stuff_groups.any(group => group.has(name) and group.has(stuff))
    }))

    ranked = kin
      .filter(at => @allowances[at].apart(pieces, grams) <= @ratio)
      .sorted_by(at => @allowances[at].apart(pieces, grams))
    by_weight = Row {
      item: stuff.name,
      description: if records.size == 1 { "1 bag" } else { "{records.size} bags" },
      quantity: grams,
      unit: "kg",
      basis: left_open(kin),
      records,
    }

    if ranked.first() is some(at) {
      quantity = @allowances[at].quantity(task, pieces, grams)
      labor = @allowances[at].splits[Int(task)].labor
      amount = nearest(labor * quantity, 1000)
      lent = Lent { lender: "M{at}", labor, soil: none, rate: labor, amount }
      return Row { ..by_weight, quantity, unit, basis: :lent(lent) }
    }

    if task == :reporting { Row { ..by_weight, quantity: pieces * 1000, unit } } else { by_weight }
  })
}

// Puts the agreed rows after the quoted ones, in place of their materials' own.
fn Deal.treatment(self, finds: [Find], pacts: [Pact], task: Task) -> List<Row> {
  without = @finds(finds, task)
  var rows = without.filter(row => row.basis is :quoted(_))
  for position, pact in pacts {
    (work, _, unit) = pact.terms()
    if work != task.work { continue }
    taken = positions(finds.size).filter(at => pact.is_for(work, finds[at].stuff.name))
    grams = taken.sum(at => finds[at].grams)
    quantity = match unit {
      "sum" => 1000
      "each" => 1000 * taken.sum(at => finds[at].pieces)
      "kg" => grams
      else => 1000 * grams.ceil_div(pact.per_box() else panic("a box has a size"))
    }

    rows.push(pact.row(position, quantity, taken.map(at => "B{at}")))
  }

  rows + without.filter(
    row => row.basis is not :quoted(_) and not pacts.any(pact => pact.is_for(task.work, row.item))
  )
}

fn Deal.sections(self, cuts: [Cut], finds: [Find], pacts: [Pact]) -> List<List<Row>> {
  [@excavation(cuts, pacts)] + Task.all.map(task => @treatment(finds, pacts, task))
}

fn Row.quoted(self) -> Int {
  if @basis is :quoted(price) { price.quoted } else { 0 }
}

fn Row.revised(self) -> Int {
  match @basis {
    :quoted(price) => price.amount
    :agreed(price) => price.amount
    :lent(lent) => lent.amount
    :open(_) => 0
  }
}

// Copies the figures of one of the library's lines, to compare them.
fn row_of(line: Line) -> Row {
  basis: Basis = match line.price {
    :quoted(price) => :quoted(Quoted {
      quantity: price.terms.quantity.units,
      rate: price.terms.price.rate.units,
      quoted: price.quoted_amount.units,
      variance: price.charge.variance.name,
      new_rate: price.revised_rate?.units,
      amount: price.charge.amount.units,
      labor: price.charge.labor.units,
      fixed: price.charge.fixed.units,
      held_at: price.held_at?.units,
    })
    :agreed(price) => :agreed(Agreed {
      covers: price.covers.written,
      rate: price.rate.units,
      per_box: price.kg_per_box?.units,
      amount: price.amount.units,
    })
    :derived(price) => :lent(Lent {
      lender: price.from.written,
      labor: price.labor.units,
      soil: price.scale.map(scale => (scale.found.units, scale.assumed.units)),
      rate: price.rate.units,
      amount: price.amount.units,
    })
    :unpriced(reason) => :open(reason.name)
  }

  Row {
    item: line.item.written,
    description: line.description,
    quantity: line.quantity.units,
    unit: line.unit.name,
    basis,
    records: line.records.map(number => number.written),
  }
}

fn records_of(cuts: [Cut], finds: [Find]) -> Records {
  var features = List<Text>(), bags = List<Text>()
  for at, cut in cuts {
    sides = [cut.length, cut.width, cut.depth].map(side => decimal(side.mm, 3))
    features.push("F{at},{cut.kind.name},{sides.join(",")}")
  }

  for at, find in finds {
    bags.push("B{at},{find.stuff.name},{find.pieces},{decimal(find.grams, 3)}")
  }

  Records.new(features_of(features), bags_of(bags))
}

fn Deal.without_other_names(self) -> Deal {
  bids = @bids.map(bid => Bid { ..bid, also: [none, none] })
  allowances = @allowances.map(allowance => Allowance { ..allowance, also: [none, none] })
  Deal { ..self, bids, allowances }
}

test "the account matches the model" (
  draft: Deal,
  cuts: List<Cut>,
  finds: List<Find>,
  offers: List<Pact>,
) {
  deal = each(draft, draft.without_other_names()).sound()
  pacts = deal.usable(offers, cuts, finds)
  account = revise(read_quote(deal.json()), records_of(cuts, finds), register_of(pacts))
  expected = deal.sections(cuts, finds, pacts)
  for at, rows in expected { expect account.sections[at].lines.map(row_of) == rows }
  expect account.total.quoted.units == expected.sum(rows => rows.sum(row => row.quoted()))
  expect account.total.revised.units == expected.sum(rows => rows.sum(row => row.revised()))
}

test "the order of the records doesn't change the total" (
  deal: Deal,
  cuts: List<Cut>,
  finds: List<Find>,
) {
  quote = read_quote(deal.sound().json())
  expect revise(quote, records_of(cuts, finds)).total
    == revise(quote, records_of(cuts.reversed(), finds.reversed())).total
}

test "a quoted line is the same whichever of its names the crew used" (
  draft: Deal,
  cuts: List<Cut>,
  finds: List<Find>,
) {
  deal = draft.sound()
  quote = read_quote(deal.json())
  before = revise(quote, records_of(cuts, finds))
  for at, bid in deal.bids {
    names = bid.names()
    renamed = cuts.map(cut => if names.has(cut.kind) {
      Cut { ..cut, kind: sim.one_of(names) }
    } else {
      cut
    })

    expect revise(quote, records_of(renamed, finds)).sections[0].lines[at]
      == before.sections[0].lines[at]
  }

  // A material has no limits, so none of the account changes.
  renamed = finds.map(find => {
    own = deal.allowances.first_where(each => each.names().has(find.stuff)) else return find
    Find { ..find, stuff: sim.one_of(own.names()) }
  })

  expect revise(quote, records_of(cuts, renamed)) == before
}

test "a quote is refused just when two of its items or materials compete" (deal: Deal) {
  if deal == deal.sound() {
    expect read_quote(deal.json()) succeeds
  } else {
    expect read_quote(deal.json()) fails :overlap(_, _) | :repeated_material(_)
  }
}

test "an agreement is refused just when the model can't use it" (
  draft: Deal,
  cuts: List<Cut>,
  finds: List<Find>,
  offers: List<Pact>,
  last: Pact,
) {
  deal = draft.sound()
  pacts = deal.usable(offers, cuts, finds) + [last]
  (quote, found) = (read_quote(deal.json()), records_of(cuts, finds))
  if pacts == deal.usable(pacts, cuts, finds) {
    expect revise(quote, found, register_of(pacts)) succeeds
  } else {
    expect revise(quote, found, register_of(pacts)) fails Unusable(reason)
      and "{reason}".contains("A{pacts.size - 1} ")
  }
}

test "one more agreement changes no line but those that its records leave" (
  draft: Deal,
  cuts: List<Cut>,
  finds: List<Find>,
  offers: List<Pact>,
) {
  deal = draft.sound()
  agreed = register_of(deal.usable(offers, cuts, finds))
  if agreed.is_empty() { return }
  (quote, found) = (read_quote(deal.json()), records_of(cuts, finds))
  before = revise(quote, found, agreed[..agreed.size - 1])
  after = revise(quote, found, agreed)
  expect after.total.quoted == before.total.quoted
  for at, section in after.sections {
    taken = section.lines
      .filter(line => line.item == agreed[agreed.size - 1].reference)
      .flat_map(line => line.records)
    for line in before.sections[at].lines {
      is_untouched = line.price is :quoted(_) or not line.records.any(number => taken.has(number))
      expect section.lines.has(line) == is_untouched
    }
  }
}

// If the extra cut takes an item from within the band to above it, this is what that item had
// recovered beyond its quoted fixed costs. Otherwise it's 0.
fn Deal.given_back(self, cuts: [Cut], extra: Cut) -> Int {
  before = @excavation(cuts, [])
  after = @excavation(cuts + [extra], [])
  positions(@bids.size).sum(at => {
    :quoted(was) = before[at].basis else panic("the quote's items come first")
    :quoted(now) = after[at].basis else panic("the quote's items come first")
    rises_out = was.variance == "within_band" and now.variance == "overrun"
    if rises_out { max(was.fixed - now.fixed, 0) } else { 0 }
  })
}

test "one more feature lowers the bill only as an item rises out of its band" (
  draft: Deal,
  cuts: List<Cut>,
  extra: Cut,
  offers: List<Pact>,
) {
  deal = draft.sound()
  quote = read_quote(deal.json())
  agreed = register_of(deal.usable(deal.usable(offers, cuts, []), cuts + [extra], []))
  expect revise(quote, records_of(cuts, []), agreed).total.revised.units
      - deal.given_back(cuts, extra)
    <= revise(quote, records_of(cuts + [extra], []), agreed).total.revised.units
}

fn money(pennies: Int) -> Text {
  if pennies < 0 { "-{money(-pennies)}" } else { decimal(pennies, 2).with_commas() }
}

fn measure(thousandths: Int) -> Text { short(thousandths, 3).with_commas() }

fn Row.cells(self) -> Text {
  measured = measure(@quantity)
  figures = match @basis {
    :quoted(price) => [
      measure(price.quantity),
      money(price.rate),
      measured,
      price.new_rate.map(money) else "-",
      money(price.amount),
      price.variance.replace("_", " "),
    ].join(" ")
    :agreed(price) => "- - {measured} {money(price.rate)} {money(price.amount)} agreed"
    :lent(price) => "- - {measured} {money(price.rate)} {money(price.amount)} derived"
    :open(_) => "- - {measured} - - unpriced"
  }

  "{@item} {@description} {@unit} {figures}"
}

fn Row.working(self) -> Text? {
  match @basis {
    :quoted(price) => {
      if price.variance == "within_band" { return none }
      held =
        price.held_at.map(edge => "held at the price of {measure(edge)}, the edge of the band: ")
      "{held else ""}labor {money(price.labor)} + fixed costs {money(price.fixed)}"
    }
    :lent(price) => {
      (found, assumed) = price.soil else return "labor rate of {price.lender}"
      scale = "{short(found, 9)} m3 found / {short(assumed, 9)} m3 assumed per unit"
      "labor rate of {price.lender}, {money(price.labor)} x {scale}"
    }
    :agreed(_) | :open(_) => none
  }
}

fn Row.open_point(self) -> Text? {
  :open(reason) = @basis else return none
  if reason == "nothing_alike" {
    return "{@description}: the quote has nothing of a comparable kind"
  }

  "{@description}: it differs too much in size from the comparable items"
}

fn Row.sources(self) -> Text? {
  if @records.is_empty() { "nothing found" } else { @records.join(", ") }
}

fn notes(title: Text, sections: [List<Row>], note_on: fn(Row) -> Text?) -> List<Text> {
  var text: List<Text> = [title]
  for at, rows in sections {
    for row in rows {
      if note_on(row) is some(note) { text.push("{row.item} {Work.all[at].name} {note}") }
    }
  }

  if text.size == 1 { [] } else { text }
}

// What a rate would take, for each kind that has an open row.
fn Deal.to_negotiate(self, cuts: [Cut], pacts: [Pact]) -> List<Text> {
  open = @excavation(cuts, pacts).filter(row => row.basis is :open(_)).map(row => row.item)
  var kinds = List<Kind>()
  for at, cut in cuts {
    if open.has("F{at}") { kinds.push_unique(cut.kind) }
  }

  kinds.map(kind => {
    taken = @for_a_rate(kind, cuts, pacts)
    "{kind.name} "
      + Dug.all.map(unit => measure(taken.sum(at => cuts[at].measured(unit)))).join(" ")
  })
}

fn total_of(title: Str, rows: [Row]) -> Text {
  quoted = rows.sum(row => row.quoted())
  revised = rows.sum(row => row.revised())
  sign = if revised > quoted { "+" } else { "" }
  figures = "{title} {money(quoted)} {money(revised)} {sign}{money(revised - quoted)}"
  match rows.count(row => row.basis is :open(_)) {
    0 => figures
    1 => "{figures} and 1 unpriced line"
    count => "{figures} and {count} unpriced lines"
  }
}

// The lines of the text that aren't blank, with one space between columns.
fn Deal.printed(self, sections: [List<Row>], figures: List<Text>) -> List<Text> {
  var text: List<Text> = ["Revised account"]
  text.push("Quoted rates hold within {short(@band, 2)}% of each quoted quantity.")
  for at, rows in sections {
    if rows.is_empty() { continue }
    text += [Work.all[at].title, "Item Description Unit Quoted Rate Measured New rate Amount Basis"]
    text += rows.map(row => row.cells())
  }

  text += notes("How the new rates were reached", sections, row => row.working())
  text += notes("Left for negotiation", sections, row => row.open_point())
  if not figures.is_empty() { text += ["Figures to negotiate on", "Kind Number m m2 m3"] }
  text += figures
  text += notes("Measured from", sections, row => row.sources())
  text += ["Summary", "Quoted Revised Change"]
  for at, rows in sections { text.push(total_of(Work.all[at].title, rows)) }
  text + [total_of("Total", sections.flat_map(rows => rows))]
}

test "the text shows the model's figures" (
  draft: Deal,
  cuts: List<Cut>,
  finds: List<Find>,
  offers: List<Pact>,
) {
  deal = draft.sound()
  pacts = deal.usable(offers, cuts, finds)
  account = revise(read_quote(deal.json()), records_of(cuts, finds), register_of(pacts))
  text = report.text_of(account, true)
  expect text.lines().filter(line => not line.is_blank()).map(line => line.words().list().join(" "))
    == deal.printed(deal.sections(cuts, finds, pacts), deal.to_negotiate(cuts, pacts))
}

test "the JSON loses nothing" (
  draft: Deal,
  cuts: List<Cut>,
  finds: List<Find>,
  offers: List<Pact>,
) {
  deal = draft.sound()
  agreed = register_of(deal.usable(offers, cuts, finds))
  account = revise(read_quote(deal.json()), records_of(cuts, finds), agreed)
  expect json.decode_strict<Account>(json.encode(account)) == account
}
