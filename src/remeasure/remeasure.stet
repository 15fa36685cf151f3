// Reprices a quoted archaeological dig from what was really found.
//
//     quote = quotes.read_quote(quote_json)
//     found = records.Records.new(records.read_features(features_csv), records.read_bags(finds_csv))
//     account = remeasure.revise(quote, found)

pub module

import json { Json }
import ./agreements { Agreement, Agreements, Unusable, applies, are_compatible }
import ./amounts { Cost, Money, TooLarge }
import ./capacity { is_within_capacity }
import ./excavation { Excavation, is_excavation, is_to_negotiate, price_excavation }
import ./finds { finds_lines, is_treatment }
import ./lines { Line, larger_amount, times_measured }
import ./names { Name, key_of }
import ./negotiation { Figures }
import ./quotes { Quote }
import ./rates { Band }
import ./records { Records }

pub data Account {
  title: Text,
  is_final: Bool = false,
  band: Band,
  sections: List<Section>,
  to_negotiate: List<Figures> = [],
  total: Total,
}
  where not is_final
      or sections.all(section => section.lines.all(line => line.price is not :unpriced(_))),
    "can't be final while it has unpriced work",
    adds_up(total, sections.flat_map(section => section.lines)),
    "must have the total of all its lines"

pub Account is Json {
  is_final as "final"
  band as "band_percent"
}

pub table Work | title: Str {
  excavation   | "Excavation"
  cleaning     | "Cleaning of finds"
  reporting    | "Reporting on finds"
  storage      | "Storage of finds"
}

pub Work is Shown, FromText {
  misfit = "must be excavation, cleaning, reporting or storage"

  fn text(self) -> Text { @name }
  fn read(text: Str) -> Work? { Work.from_name(key_of(text)) }
}

// An account has a section for each kind of work, even if it has no lines.
pub data Section { work: Work, lines: List<Line>, total: Total }
  where adds_up(total, lines), "must have the total of its lines"

// `revised` leaves out the unpriced lines, which `unpriced_lines` counts.
pub data Total { quoted: Cost, revised: Cost, change: Money, unpriced_lines: Size }

pub fn revise(quote: Quote, found: Records, agreements: [Agreement] = []) -> Account
    fails TooLarge | Unusable {
  spec are_usable = are_compatible(agreements)
    and every agreement in agreements { applies(agreement, quote, found) }

  claim (fails Unusable) == not are_usable
  claim if are_usable and is_within_capacity(quote, found, agreements) { succeeds }

  claim if succeeds {
    is_total_of(result.total, result.sections.flat_map(section => section.lines))
  }

  claim if succeeds {
    every section in result.sections { is_total_of(section.total, section.lines) }
  }

  // Each recorded feature is measured exactly once.
  claim if succeeds {
    result.sections.map(section => section.work) == Work.all and every feature in found.features {
      times_measured(result.sections[0].lines, feature.number) == 1
    }
  }

  // Each bag is cleaned once, reported on once and stored once.
  claim if succeeds {
    every section in result.sections[1..] {
      every bag in found.bags { times_measured(section.lines, bag.number) == 1 }
    }
  }

  // Each line has the records, the quantity and the price that the quote or an agreement gives it.
  claim if succeeds { result.title == quote.title and result.band == quote.band }
  claim if succeeds {
    is_excavation(result.sections[0].lines, quote, found.features, agreements)
  }

  claim if succeeds {
    is_treatment(result.sections[1].lines, quote, found.bags, :cleaning, agreements)
      and is_treatment(result.sections[2].lines, quote, found.bags, :reporting, agreements)
      and is_treatment(result.sections[3].lines, quote, found.bags, :storage, agreements)
  }

  claim if succeeds {
    is_to_negotiate(result.to_negotiate, quote, found.features, agreements)
  }

  agreed = Agreements.new(agreements)
  agreed.check_against(quote, found)
  Excavation { lines, to_negotiate } = price_excavation(quote, found, agreed)
  sections: List<Section> = [
    section_of(:excavation, lines),
    section_of(:cleaning, finds_lines(quote, found, :cleaning, agreed)),
    section_of(:reporting, finds_lines(quote, found, :reporting, agreed)),
    section_of(:storage, finds_lines(quote, found, :storage, agreed)),
  ]

  total = add_up(sections.flat_map(section => section.lines))

  // allow(slow-guard): adding the lines up again costs little beside pricing them.
  Account { title: quote.title, band: quote.band, sections, to_negotiate, total }
}

// An account can't be final, since it has this many unpriced lines. `work` and `item` name the
// first.
pub data Unsettled { unpriced_lines: Size, work: Work, item: Name }

pub Unsettled is Shown {
  fn text(self) -> Text {
    count = @unpriced_lines.with_noun("unpriced line", "unpriced lines")
    "no final account, since it has {count}, starting with {@item} ({@work})"
  }
}

pub fn finalize(take account: Account) -> Account fails Unsettled {
  spec given = old account

  claim succeeds == every section in given.sections {
    every line in section.lines { line.amount() is not none }
  }

  claim if succeeds {
    result.is_final and Account { ..result, is_final: given.is_final } == given
  }

  // Its totals are those of its lines, even if it didn't come from `revise`.
  claim if succeeds {
    is_total_of(result.total, result.sections.flat_map(section => section.lines))
      and every section in result.sections { is_total_of(section.total, section.lines) }
  }

  for section in account.sections {
    if section.lines.first_where(line => line.price is :unpriced(_)) is some(line) {
      fail Unsettled {
        unpriced_lines: account.total.unpriced_lines,
        work: section.work,
        item: line.item,
      }
    }
  }

  Account { ..account, is_final: true }
}

fn section_of(work: Work, take lines: List<Line>) -> Section {
  Section { work, total: add_up(lines), lines }
}

pub spec fn is_total_of(total: Total, lines: [Line]) -> Bool {
  total.quoted.units == lines.sum(line => line.quoted_amount().units)
    and total.revised.units == lines.sum(line => line.amount()?.units else 0)
    and total.change == total.revised - total.quoted
    and total.unpriced_lines == lines.count(line => line.price is :unpriced(_))
}

// Lines that are too large to add up have no total.
fn adds_up(total: Total, lines: [Line]) -> Bool {
  claim result == is_total_of(total, lines)

  total == (add_up(lines) catch TooLarge(_) { return false })
}

fn add_up(lines: [Line]) -> Total {
  claim if succeeds { is_total_of(result, lines) }
  claim if fails { lines.sum(larger_amount) > Int.max_value() }

  var quoted: Cost = 0, revised: Cost = 0
  for at, line in lines {
    invariant quoted.units == lines[..at].sum(done => done.quoted_amount().units)
    invariant revised.units == lines[..at].sum(done => done.amount()?.units else 0)

    quoted = quoted.checked_add(line.quoted_amount()) else fail TooLarge {}
    if line.amount() is some(amount) { revised = revised.checked_add(amount) else fail TooLarge {} }
  }

  unpriced_lines = lines.count(line => line.price is :unpriced(_))
  Total { quoted, revised, change: revised - quoted, unpriced_lines }
}
