// Writes an account as text, for the manager and the client to read.

pub module

import printf
import unicode { Align }
import ./amounts { Cost, Money, Quantity }
import ./lines { Derived, Line, Repriced, Work }
import ./remeasure { Account, Total }

// With `lists_records`, the text ends with the features and bags that each line was measured from.
pub fn text_of(account: Account, lists_records: Bool = false) -> Text {
  var parts = [heading(account)] + sections(account) + [workings(account.lines)]
  parts.push(negotiation(account.lines))
  if lists_records { parts.push(measurement_sheet(account.lines)) }
  parts.push(summary(account))
  parts.filter(part => not part.is_empty()).join("\n")
}

fn heading(account: Account) -> Text {
  name = printf.replace_control_chars(account.title)
  title = if name.is_blank() { "Revised account" } else { "Revised account: {name}" }
  band = account.band.text().without_trailing_zeros()
  "{title}\nQuoted rates hold within {band}% of each quoted quantity.\n"
}

// Returns a table under its title, or nothing if it has no rows.
fn titled(title: Str, rows: [List<Text>], alignments: [Align] = []) -> Text {
  if rows.is_empty() { return "" }
  "{title}\n{unicode.format_table(rows, alignments)}"
}

fn sections(account: Account) -> List<Text> {
  Work.all.map(work => {
    rows = account.lines.filter_map(line => if line.work == work { row_of(line) } else { none })
    if rows.is_empty() { return "" }
    headings: List<List<Text>> = [
      ["Item", "Description", "Unit", "Quoted", "Rate", "Measured", "New rate", "Amount", "Basis"],
    ]
    titled(work.title, headings + rows, [
      :left,
      :left,
      :left,
      :right,
      :right,
      :right,
      :right,
      :right,
    ])
  })
}

fn row_of(line: Line) -> List<Text> {
  subject: List<Text> = [line.item.written, line.description, line.unit.name]
  measured = number(line.quantity)
  figures: List<Text> = match line.price {
    :quoted(repriced) => [
      number(repriced.terms.quantity),
      money(repriced.terms.price.rate),
      measured,
      repriced.revised_rate.map(rate => money(rate)) else "-",
      money(repriced.charge.amount),
      repriced.charge.variance.name.replace("_", " "),
    ]
    :derived(derived) => ["-", "-", measured, money(derived.rate), money(derived.amount), "derived"]
    :unpriced(_) => ["-", "-", measured, "-", "-", "unpriced"]
  }

  subject + figures
}

fn workings(lines: [Line]) -> Text {
  titled("How the new rates were reached", lines.filter_map(line => {
    match line.price {
      :quoted(repriced) => note(line, try explain_variance(repriced))
      :derived(derived) => note(line, explain_derivation(derived))
      :unpriced(_) => none
    }
  }))
}

fn explain_variance(repriced: Repriced) -> Text? {
  charge = repriced.charge
  if charge.variance == :within_band { return none }
  parts = "labor {money(charge.labor)} + fixed costs {money(charge.fixed)}"
  edge = repriced.held_at else return parts
  "held at the price of {number(edge)}, the edge of the band: {parts}"
}

fn explain_derivation(derived: Derived) -> Text {
  source = "labor rate of {derived.from}"
  scale = derived.scale else return source
  found = scale.found.text().without_trailing_zeros()
  assumed = scale.assumed.text().without_trailing_zeros()
  "{source}, {money(derived.labor)} x {found} m3 found / {assumed} m3 assumed per unit"
}

fn negotiation(lines: [Line]) -> Text {
  titled("Left for negotiation", lines.filter_map(line => {
    :unpriced(reason) = line.price else return none
    note(line, "{line.description}: {reason.explanation}")
  }))
}

fn measurement_sheet(lines: [Line]) -> Text {
  titled("Measured from", lines.map(line => {
    numbers = line.records.map(record => record.written).join(", ")
    note(line, if numbers.is_empty() { "nothing found" } else { numbers })
  }))
}

fn note(line: Line, text: Str) -> List<Text> { [line.item.written, line.work.name, text] }

fn summary(account: Account) -> Text {
  rows: List<List<Text>> = [["", "Quoted", "Revised", "Change"], total_row("Total", account.total)]
  titled("Summary", rows, [:left, :right, :right, :right])
}

fn total_row(title: Str, total: Total) -> List<Text> {
  sign = if total.change > 0 { "+" } else { "" }
  var row: List<Text> = [title, money(total.quoted), money(total.revised)]
  row.push("{sign}{money(total.change)}")
  if total.unpriced_lines > 0 {
    row.push("and {total.unpriced_lines.with_noun("unpriced line", "unpriced lines")}")
  }

  row
}

fn money(amount: Money) -> Text { amount.text().with_commas() }

fn number(quantity: Quantity) -> Text { quantity.text().without_trailing_zeros().with_commas() }
