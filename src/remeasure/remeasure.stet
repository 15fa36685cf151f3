// Reprices a quoted archaeological dig from what was really found.
//
//     quote = quotes.read_quote(quote_json)
//     found = records.Records.new(records.read_features(features_csv), records.read_bags(finds_csv))
//     account = remeasure.revise(quote, found)

pub module

import ./accounts { add_up, is_total_of, section_of }
import ./agreements { Agreement, Agreements, Unusable, applies, are_compatible }
import ./amounts { TooLarge }
import ./capacity { is_within_capacity }
import ./excavation { Excavation, is_excavation, is_to_negotiate, price_excavation }
import ./finds { finds_lines, is_treatment }
import ./lines { times_measured }
import ./quotes { Quote }
import ./records { Records }
import ./work

// A caller can name these types, and call `finalize`, without importing another module.
pub type Account = accounts.Account
pub type Section = accounts.Section
pub type Total = accounts.Total
pub type Unsettled = accounts.Unsettled
pub type Work = work.Work

pub fn revise(quote: Quote, found: Records, agreements: [Agreement] = []) -> Account
    fails TooLarge | Unusable {
  spec are_usable = are_compatible(agreements)
    and every agreement in agreements { applies(agreement, quote, found) }

  claim (fails Unusable) == not are_usable
  claim if are_usable and is_within_capacity(quote, found, agreements) { succeeds }

  claim if succeeds {
    is_total_of(result.total, result.sections.flat_map(section => section.lines))
  }

  claim if succeeds {
    every section in result.sections { is_total_of(section.total, section.lines) }
  }

  // Each recorded feature is measured exactly once.
  claim if succeeds {
    result.sections.map(section => section.work) == Work.all and every feature in found.features {
      times_measured(result.sections[0].lines, feature.number) == 1
    }
  }

  // Each bag is cleaned once, reported on once and stored once.
  claim if succeeds {
    every section in result.sections[1..] {
      every bag in found.bags { times_measured(section.lines, bag.number) == 1 }
    }
  }

  // Each line has the records, the quantity and the price that the quote or an agreement gives it.
  claim if succeeds { result.title == quote.title and result.band == quote.band }
  claim if succeeds {
    is_excavation(result.sections[0].lines, quote, found.features, agreements)
  }

  claim if succeeds {
    is_treatment(result.sections[1].lines, quote, found.bags, :cleaning, agreements)
      and is_treatment(result.sections[2].lines, quote, found.bags, :reporting, agreements)
      and is_treatment(result.sections[3].lines, quote, found.bags, :storage, agreements)
  }

  claim if succeeds {
    is_to_negotiate(result.to_negotiate, quote, found.features, agreements)
  }

  agreed = Agreements.new(agreements)
  agreed.check_against(quote, found)
  Excavation { lines, to_negotiate } = price_excavation(quote, found, agreed)
  sections: List<Section> = [
    section_of(:excavation, lines),
    section_of(:cleaning, finds_lines(quote, found, :cleaning, agreed)),
    section_of(:reporting, finds_lines(quote, found, :reporting, agreed)),
    section_of(:storage, finds_lines(quote, found, :storage, agreed)),
  ]

  total = add_up(sections.flat_map(section => section.lines))

  // allow(slow-guard): adding the lines up again costs little beside pricing them.
  Account { title: quote.title, band: quote.band, sections, to_negotiate, total }
}

pub fn finalize(take account: Account) -> Account fails Unsettled {
  claim same as accounts.finalize

  accounts.finalize(account)
}
