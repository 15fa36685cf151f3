// Writes an account as text, for the manager and the client to read.

pub module

import printf
import unicode { Align }
import ./accounts { Account, Section, Total }
import ./amounts { Cost, Money, Quantity }
import ./lines { Derived, Line, Repriced }
import ./negotiation { Figures }

// With `lists_records`, the text ends with the features and bags that each line was measured from.
pub fn text_of(account: Account, lists_records: Bool = false) -> Text {
  var parts = [heading(account)] + account.sections.map(table_of)
  parts.push(notes("How the new rates were reached", account, working))
  parts.push(notes("Left for negotiation", account, open_point))
  parts.push(figures_table(account.to_negotiate))
  if lists_records { parts.push(notes("Measured from", account, records_of)) }
  parts.push(summary(account))
  parts.filter(part => not part.is_empty()).join("\n")
}

fn heading(account: Account) -> Text {
  name = printf.replace_control_chars(account.title)
  stage = if account.is_final { "Final" } else { "Revised" }
  title = if name.is_blank() { "{stage} account" } else { "{stage} account: {name}" }
  band = account.band.text().without_trailing_zeros()
  "{title}\nQuoted rates hold within {band}% of each quoted quantity.\n"
}

// Returns a table under its title, or nothing if it has no rows.
fn titled(title: Str, rows: [List<Text>], alignments: [Align] = []) -> Text {
  if rows.is_empty() { return "" }
  "{title}\n{unicode.format_table(rows, alignments)}"
}

fn table_of(section: Section) -> Text {
  if section.lines.is_empty() { return "" }
  headings: List<List<Text>> = [
    ["Item", "Description", "Unit", "Quoted", "Rate", "Measured", "New rate", "Amount", "Basis"],
  ]

  alignments: List<Align> = [:left, :left, :left, :right, :right, :right, :right, :right]
  titled(section.work.title, headings + section.lines.map(row_of), alignments)
}

fn row_of(line: Line) -> List<Text> {
  subject: List<Text> = [line.item.written, line.description, line.unit.name]
  measured = number(line.quantity)
  figures: List<Text> = match line.price {
    :quoted(repriced) => [
      number(repriced.terms.quantity),
      money(repriced.terms.price.rate),
      measured,
      repriced.revised_rate.map(rate => money(rate)) else "-",
      money(repriced.charge.amount),
      repriced.charge.variance.name.replace("_", " "),
    ]
    :agreed(agreed) => ["-", "-", measured, money(agreed.rate), money(agreed.amount), "agreed"]
    :derived(derived) => ["-", "-", measured, money(derived.rate), money(derived.amount), "derived"]
    :unpriced(_) => ["-", "-", measured, "-", "-", "unpriced"]
  }

  subject + figures
}

// Returns a table of the lines about which `note_on` has something to say.
fn notes(title: Str, account: Account, note_on: fn(Line) -> Text?) -> Text {
  var rows = List<List<Text>>()
  for section in account.sections {
    for line in section.lines {
      if note_on(line) is some(note) { rows.push([line.item.written, section.work.name, note]) }
    }
  }

  titled(title, rows)
}

fn working(line: Line) -> Text? {
  match line.price {
    :quoted(repriced) => explain_variance(repriced)
    :derived(derived) => explain_derivation(derived)
    :agreed(_) | :unpriced(_) => none
  }
}

fn explain_variance(repriced: Repriced) -> Text? {
  charge = repriced.charge
  if charge.variance == :within_band { return none }
  parts = "labor {money(charge.labor)} + fixed costs {money(charge.fixed)}"
  edge = repriced.held_at else return parts
  "held at the price of {number(edge)}, the edge of the band: {parts}"
}

fn explain_derivation(derived: Derived) -> Text {
  source = "labor rate of {derived.from}"
  scale = derived.scale else return source
  found = scale.found.text().without_trailing_zeros()
  assumed = scale.assumed.text().without_trailing_zeros()
  "{source}, {money(derived.labor)} x {found} m3 found / {assumed} m3 assumed per unit"
}

fn open_point(line: Line) -> Text? {
  :unpriced(reason) = line.price else return none
  "{line.description}: {reason.explanation}"
}

fn figures_table(kinds: [Figures]) -> Text {
  if kinds.is_empty() { return "" }
  var rows: List<List<Text>> = [["Kind", "Number", "m", "m2", "m3"]]
  for each in kinds {
    rows.push([
      each.kind.written,
      each.number.with_commas(),
      number(each.m),
      number(each.m2),
      number(each.m3),
    ])
  }

  titled("Figures to negotiate on", rows, [:left, :right, :right, :right, :right])
}

fn records_of(line: Line) -> Text? {
  if line.records.is_empty() { return "nothing found" }
  line.records.map(record => record.written).join(", ")
}

fn summary(account: Account) -> Text {
  var rows: List<List<Text>> = [["", "Quoted", "Revised", "Change"]]
  for section in account.sections { rows.push(total_row(section.work.title, section.total)) }
  rows.push(total_row("Total", account.total))
  titled("Summary", rows, [:left, :right, :right, :right])
}

fn total_row(title: Str, total: Total) -> List<Text> {
  sign = if total.change > 0 { "+" } else { "" }
  var row: List<Text> = [title, money(total.quoted), money(total.revised)]
  row.push("{sign}{money(total.change)}")
  if total.unpriced_lines > 0 {
    row.push("and {total.unpriced_lines.with_noun("unpriced line", "unpriced lines")}")
  }

  row
}

fn money(amount: Money) -> Text { amount.text().with_commas() }

fn number(quantity: Quantity) -> Text { quantity.text().without_trailing_zeros().with_commas() }
