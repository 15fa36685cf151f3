import ./quotes { read_quote }
import ./samples { features_of, sample_quote }

fn account_of(features: [Text], quote: Str = sample_quote) -> Account {
  revise(read_quote(quote), Records.new(features_of(features), []))
}

// One short text for each line, such as "P1 2.000 each 245.00 [F1 F2]".
fn summaries(lines: [Line]) -> List<Text> {
  lines.map(line => {
    amount = line.amount()?.text() else "unpriced"
    numbers = line.records.map(number => number.written).join(" ")
    "{line.item} {line.quantity} {line.unit.name} {amount} [{numbers}]"
  })
}

const dig: List<Text> = [
  "F1,pit,1,1,0.3",
  "F2,pit,2,2,1",
  "F3,ditch,12,1,0.5",
  "F4,pit,1,1,0.5",
  "F5,ditch,8,1,0.5",
  "F6,kiln,2,1.5,0.8",
  "F7,pit,2,2,0.6",
]

test "each feature is measured under its item, and a kiln is left for negotiation" {
  account = account_of(dig)
  expect summaries(account.lines) == [
    "P1 2.000 each 245.00 [F1 F4]",
    "P2 2.000 each 600.00 [F2 F7]",
    "D1 20.000 m 900.00 [F3 F5]",
    "L1 0.000 m2 40.00 []",
    "F6 1.000 each unpriced [F6]",
  ]
  expect account.lines[4].description == "kiln, 2 x 1.5 x 0.8 m"
  expect account.total == Total { quoted: 1765, revised: 1785, change: 20, unpriced_lines: 1 }
}

test "the revised rate is the amount per unit, if there are any units" {
  rates = account_of(dig).lines[..4].map(line => {
    :quoted(repriced) = line.price else panic("the quote's items come first")
    repriced.revised_rate
  })

  expect rates == [122.50, 300, 45, none]
}

test "an empty site costs the fixed costs" {
  expect account_of([]).total
    == Total { quoted: 1765, revised: 385, change: -1380, unpriced_lines: 0 }
}

test "a quantity that doesn't fit is refused" {
  expect account_of(["F1,layer,9000000000000,9000000000000,1"]) fails TooLarge {}
  expect account_of([
    "F1,ditch,9000000000000000,1,1", "F2,ditch,9000000000000000,1,1",
  ]) fails TooLarge {}
}
