// The prices that were agreed for unlisted work.

pub module

import csv
import ./amounts { Cost, Kilograms, Quantity, TooLarge, Unit, cost_of, pennies }
import ./items { falls_under }
import ./lines { Agreed, Line }
import ./materials { is_called }
import ./names { Name, are_distinct, first_repeat }
import ./quotes { Quote }
import ./records { Feature, Records }
import ./registers { JoinedRows, MissingColumn, read_register }
import ./work { Work }

pub data Agreement {
  reference: Name,
  work: Work,
  // For excavation, a sum covers a feature's number and a rate a kind. Otherwise it's a material.
  covers: Name,
  unit: Unit,
  price: Cost,
  kg_per_box: Kilograms?,
}
  where suits(work, unit), "must have a unit that suits its work",
    unit != :box or kg_per_box is not none, "must have a kg_per_box, since it's a rate per box",
    unit == :box or kg_per_box is none, "can't have a kg_per_box, since it isn't a rate per box"

pub Agreement is csv.Csv { reference as "agreement" }

pub table suits(work: Work, unit: Unit) -> Bool {
  _                                   | :sum or :each    => true
  :excavation                         | :m or :m2 or :m3 => true
  :cleaning or :reporting or :storage | :kg              => true
  :storage                            | :box             => true
  _                                   | _                => false
}

// Reads CSV with the columns agreement, work, covers, unit and price, and perhaps kg_per_box.
pub fn read_agreements(text: Str) -> List<Agreement>
    fails MissingColumn | JoinedRows | csv.ParseError | csv.RecordError {
  read_register<Agreement>(text, ["kg_per_box"])
}

// The line lists these records, measures this many thousandths, and charges the agreed price.
pub spec fn is_agreed_line(
  line: Line,
  agreement: Agreement,
  numbers: [Name],
  thousandths: Int,
) -> Bool {
  line.item == agreement.reference
    and line.records == numbers
    and line.unit == agreement.unit
    and line.quantity.units == thousandths
    and line.price is :agreed(price)
    and price.covers == agreement.covers
    and price.rate == agreement.price
    and price.kg_per_box == agreement.kg_per_box
    and price.amount.units == pennies(agreement.price, line.quantity)
}

internal fn Agreement.line(self, quantity: Quantity, take records: List<Name>) -> Line
    fails TooLarge {
  claim fails == (pennies(@price, quantity) > Int.max_value())
  claim if succeeds { is_agreed_line(result, self, old records, quantity.units) }

  amount = cost_of(@price, quantity)
  Line {
    item: @reference,
    description: @covers.written,
    quantity,
    unit: @unit,
    price: :agreed(Agreed { covers: @covers, rate: @price, kg_per_box: @kg_per_box, amount }),
    records,
  }
}

pub spec fn for_work(agreements: [Agreement], work: Work) -> [Agreement] {
  agreements.filter(agreement => agreement.work == work)
}

pub spec fn has_sum(feature: Feature, agreements: [Agreement]) -> Bool {
  any agreement in agreements {
    agreement.work == :excavation
      and agreement.unit == :sum
      and agreement.covers.key == feature.number.key
  }
}

// The agreement prices this feature, if no quoted item covers it. A sum comes before a rate.
pub spec fn takes(agreement: Agreement, feature: Feature, agreements: [Agreement]) -> Bool {
  agreement.work == :excavation
    and if agreement.unit == :sum {
      agreement.covers.key == feature.number.key
    } else {
      agreement.covers.key == feature.kind.key and not has_sum(feature, agreements)
    }
}

// Some agreement for this work has this name in `covers`.
pub spec fn is_named(name: Name, work: Work, agreements: [Agreement]) -> Bool {
  any agreement in agreements { agreement.work == work and agreement.covers.key == name.key }
}

// What an agreement prices, by the key of its name. A feature may be numbered as a kind is called.
internal type Subject = feature(Text) | kind(Text) | material(Work, Text)

internal fn Agreement.subject(self) -> Subject {
  if @work != :excavation { return :material(@work, @covers.key) }
  if @unit == :sum { :feature(@covers.key) } else { :kind(@covers.key) }
}

// Both are for the same feature, the same kind, or the same work on a material.
pub spec fn compete(a: Agreement, b: Agreement) -> Bool {
  a.work == b.work
    and a.covers.key == b.covers.key
    and if a.work == :excavation { (a.unit == :sum) == (b.unit == :sum) }
}

pub spec fn none_compete(agreements: [Agreement]) -> Bool {
  every i in 0..agreements.size {
    every j in 0..i { not compete(agreements[j], agreements[i]) }
  }
}

pub spec fn are_compatible(agreements: [Agreement]) -> Bool {
  are_distinct(agreements.map(agreement => agreement.reference)) and none_compete(agreements)
}

// The agreement isn't for a quoted feature or material, a sum is for something that's recorded, and
// a rate isn't for just one feature.
pub spec fn applies(agreement: Agreement, quote: Quote, found: Records) -> Bool {
  key = agreement.covers.key
  if agreement.work == :excavation and agreement.unit == :sum {
    any feature in found.features {
      feature.number.key == key and every item in quote.items { not falls_under(feature, item) }
    }
  } else if agreement.work == :excavation {
    (every feature in found.features { feature.number.key != key })
      or any feature in found.features { feature.kind.key == key }
  } else {
    (every material in quote.materials { not is_called(material, agreement.covers) })
      and (agreement.unit != :sum or any bag in found.bags { bag.material.key == key })
  }
}

// Each case names the agreement first.
pub type Unusable =
  | repeated_reference(Name)
  | already_agreed(reference: Name, earlier: Name)
  | not_recorded(reference: Name, covers: Name)
  | already_quoted(reference: Name, covers: Name)
  | rate_for_one_feature(reference: Name, covers: Name)

pub Unusable is Shown {
  fn text(self) -> Text {
    match self {
      :repeated_reference(reference) => "the reference {reference} is used for two agreements"
      :already_agreed(reference, earlier) =>
        "agreements {earlier} and {reference} price the same work"
      :not_recorded(reference, covers) =>
        "agreement {reference} is a sum for {covers}, which isn't a recorded feature or material"
      :already_quoted(reference, covers) =>
        "agreement {reference} is for {covers}, which the quote already covers"
      :rate_for_one_feature(reference, covers) =>
        "agreement {reference} is a rate for the feature {covers}, but one feature takes a sum"
    }
  }
}

// Agreements that have been checked against each other, in the register's order.
internal type Agreements { pub readonly list: List<Agreement>, references: Map<Subject, Name> }
  claim every i in 0..@list.size {
    every j in 0..i { not compete(@list[j], @list[i]) }
  }
  claim every agreement in @list { @references.has(agreement.subject()) }
  claim every subject, _ in @references {
    any agreement in @list { agreement.subject() == subject }
  }

internal fn Agreements.new(list: [Agreement]) -> Agreements fails Unusable {
  claim succeeds == are_compatible(list)
  claim if succeeds { result.list == list }

  if first_repeat(list.map(agreement => agreement.reference)) is some(reference) {
    fail :repeated_reference(reference)
  }

  var references = Map<Subject, Name>()
  for at, agreement in list {
    invariant every i in 0..at { references.has(list[i].subject()) }
    invariant every subject, _ in references {
      any i in 0..at { list[i].subject() == subject }
    }

    invariant every i in 0..at {
      every j in 0..i { not compete(list[j], list[i]) }
    }

    prove every j in 0..at {
      compete(list[j], agreement) == (list[j].subject() == agreement.subject())
    }

    if references.get(agreement.subject()) is some(earlier) {
      fail :already_agreed(agreement.reference, earlier)
    }

    references[agreement.subject()] = agreement.reference
  }

  Agreements { list, references }
}

internal fn Agreements.has(self, subject: Subject) -> Bool {
  claim result == any agreement in @list { agreement.subject() == subject }

  @references.has(subject)
}

// An unlisted feature goes by its own number if it has a sum, and otherwise with its kind.
internal fn Agreements.subject_of(self, feature: Feature) -> Subject {
  claim every agreement in @list {
    (agreement.subject() == result) == takes(agreement, feature, @list)
  }

  own = Subject.feature(feature.number.key)
  if @has(own) { own } else { :kind(feature.kind.key) }
}

// Refuses the first agreement that doesn't fit the quote and the records.
internal fn Agreements.check_against(self, quote: Quote, found: Records) fails Unusable {
  claim succeeds == every agreement in @list { applies(agreement, quote, found) }

  // Most features are in no agreement, so just those whose numbers are named get copied.
  named = Set.of(@list.map(agreement => agreement.covers.key))
  named_features = found.features.filter(feature => named.has(feature.number.key))
  features = Map.of(named_features, feature => (feature.number.key, feature))
  kinds = Set.of(found.features.map(feature => feature.kind.key))
  materials = Set.of(found.bags.map(bag => bag.material.key))
  for agreement in @list {
    (reference, covers) = (agreement.reference, agreement.covers)
    match agreement.subject() {
      :feature(number) => {
        feature = features.get(number) else fail :not_recorded(reference, covers)
        if quote.lists(feature) { fail :already_quoted(reference, covers) }
      }
      // A rate that names a feature and no kind was meant for that feature, but would find no work.
      :kind(kind) => if features.has(kind) and not kinds.has(kind) {
        fail :rate_for_one_feature(reference, covers)
      }
      :material(_, material) => {
        if quote.lists_material(covers) { fail :already_quoted(reference, covers) }
        if agreement.unit == :sum and not materials.has(material) {
          fail :not_recorded(reference, covers)
        }
      }
    }
  }
}
