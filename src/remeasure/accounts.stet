// An account, its totals, and how it's made final.

pub module

import json { Json }
import ./amounts { Cost, Money, TooLarge }
import ./lines { Line, larger_amount }
import ./names { Name }
import ./negotiation { Figures }
import ./rates { Band }
import ./work { Work }

pub data Account {
  title: Text,
  is_final: Bool = false,
  band: Band,
  sections: List<Section>,
  to_negotiate: List<Figures> = [],
  total: Total,
}
  where not is_final
      or sections.all(section => section.lines.all(line => line.price is not :unpriced(_))),
    "can't be final while it has unpriced work",
    adds_up(total, sections.flat_map(section => section.lines)),
    "must have the total of all its lines"

pub Account is Json {
  is_final as "final"
  band as "band_percent"
}

// An account has a section for each kind of work, even if it has no lines.
pub data Section { work: Work, lines: List<Line>, total: Total }
  where adds_up(total, lines), "must have the total of its lines"

// `revised` leaves out the unpriced lines, which `unpriced_lines` counts.
pub data Total { quoted: Cost, revised: Cost, change: Money, unpriced_lines: Size }

internal fn section_of(work: Work, take lines: List<Line>) -> Section {
  Section { work, total: add_up(lines), lines }
}

pub spec fn is_total_of(total: Total, lines: [Line]) -> Bool {
  total.quoted.units == lines.sum(line => line.quoted_amount().units)
    and total.revised.units == lines.sum(line => line.amount()?.units else 0)
    and total.change == total.revised - total.quoted
    and total.unpriced_lines == lines.count(line => line.price is :unpriced(_))
}

// Lines that are too large to add up have no total.
fn adds_up(total: Total, lines: [Line]) -> Bool {
  claim result == is_total_of(total, lines)

  total == (add_up(lines) catch TooLarge(_) { return false })
}

internal fn add_up(lines: [Line]) -> Total {
  claim if succeeds { is_total_of(result, lines) }
  claim if fails { lines.sum(larger_amount) > Int.max_value() }

  var quoted: Cost = 0, revised: Cost = 0
  for at, line in lines {
    invariant quoted.units == lines[..at].sum(done => done.quoted_amount().units)
    invariant revised.units == lines[..at].sum(done => done.amount()?.units else 0)

    quoted = quoted.checked_add(line.quoted_amount()) else fail TooLarge {}
    if line.amount() is some(amount) { revised = revised.checked_add(amount) else fail TooLarge {} }
  }

  unpriced_lines = lines.count(line => line.price is :unpriced(_))
  Total { quoted, revised, change: revised - quoted, unpriced_lines }
}

// An account can't be final, since it has this many unpriced lines. `work` and `item` name the
// first.
pub data Unsettled { unpriced_lines: Size, work: Work, item: Name }

pub Unsettled is Shown {
  fn text(self) -> Text {
    count = @unpriced_lines.with_noun("unpriced line", "unpriced lines")
    "no final account, since it has {count}, starting with {@item} ({@work})"
  }
}

// Marks the account final, unless it has an unpriced line.
pub fn finalize(take account: Account) -> Account fails Unsettled {
  spec given = old account

  claim succeeds == every section in given.sections {
    every line in section.lines { line.amount() is not none }
  }

  claim if succeeds {
    result.is_final and Account { ..result, is_final: given.is_final } == given
  }

  // Its totals are those of its lines, even if it didn't come from `revise`.
  claim if succeeds {
    is_total_of(result.total, result.sections.flat_map(section => section.lines))
      and every section in result.sections { is_total_of(section.total, section.lines) }
  }

  for section in account.sections {
    if section.lines.first_where(line => line.price is :unpriced(_)) is some(line) {
      fail Unsettled {
        unpriced_lines: account.total.unpriced_lines,
        work: section.work,
        item: line.item,
      }
    }
  }

  Account { ..account, is_final: true }
}
