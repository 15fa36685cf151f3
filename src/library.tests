// Uses the library from outside, as README.md shows, on the demo's files.

import json
import remeasure { Account, finalize, revise }
import remeasure/agreements { read_agreements }
import remeasure/quotes { read_quote }
import remeasure/records { Records, read_bags, read_features }
import ./main { demo_agreed, demo_features, demo_finds, demo_quote }

// The demo's account with its agreements, as `--json` prints it.
fn saved_demo(is_final: Bool) -> Text {
  found = Records.new(read_features(demo_features), read_bags(demo_finds))
  account = revise(read_quote(demo_quote), found, read_agreements(demo_agreed))
  json.pretty(json.encode(if is_final { finalize(account) } else { account }))
}

test "a saved account is refused if an amount or a total was changed" {
  saved = saved_demo(each(false, true))
  expect finalize(json.decode<Account>(saved)).total.revised == 12120.20

  (figure, changed) = each(
    (`"amount": 3200.00`, `"amount": 1200.00`),
    (`"revised": 925.00`, `"revised": 825.00`),
    (`"revised": 12120.20`, `"revised": 10120.20`),
  )
  expect saved.count(figure) == 1
  expect json.decode<Account>(saved.replace(figure, changed)) fails json.Error { .. }
}

test "a saved account's lines aren't priced again" {
  var saved = saved_demo(false)
  for (figure, changed) in [
    (`"amount": 3200.00`, `"amount": 1200.00`),
    (`"revised": 8349.00`, `"revised": 6349.00`),
    (`"change": 4604.00`, `"change": 2604.00`),
    (`"revised": 12120.20`, `"revised": 10120.20`),
    (`"change": 6224.20`, `"change": 4224.20`),
  ] {
    expect saved.count(figure) == 1
    saved = saved.replace(figure, changed)
  }

  final = finalize(json.decode<Account>(saved))
  expect final.is_final and final.total.revised == 10120.20
}
