import ./quotes { read_quote }
import ./records { Records }
import ./remeasure { revise }
import ./samples {
  account_of, agreements_of, bags_of, features_of, finds_quote, sample_dig, sample_quote,
}

// An account with an unpriced line, and a different total in each section.
fn mixed_account() -> Account {
  bags = bags_of(["B1,pottery,550,25", "B2,leather,1,1"])
  revise(read_quote(finds_quote), Records.new(features_of(["F1,kiln,1,1,1"]), bags))
}

fn json_of(total: Total) -> Text {
  "\{\"quoted\":{total.quoted},\"revised\":{total.revised},\"change\":{total.change},"
    + "\"unpriced_lines\":{total.unpriced_lines}}"
}

// Final accounts

test "an account may be final with derived and waived work, and a rate that found none" {
  found = Records.new(features_of(["F1,pit,2,1,1.5", "F2,kiln,1,1,1"]), [])
  agreed = agreements_of(["A1,excavation,F2,sum,0,", "A2,excavation,well,m,5,"])
  expect finalize(revise(read_quote(sample_quote), found, agreed)).is_final
}

test "JSON can't make a final account of one with unpriced work" {
  forged = json.encode(account_of(sample_dig)).replace(`"final":false`, `"final":true`)
  expect json.decode<Account>(forged) fails json.Error { .. }
}

// Saved accounts

test "JSON from before there were agreements still reads" {
  account = account_of(["F1,pit,1,1,0.3"])
  older = json.encode(account).replace(`"final":false,`, "").replace(`"to_negotiate":[],`, "")
  expect not older.contains("final") and not older.contains("to_negotiate")
  expect json.decode_strict<Account>(older) == account
}

test "JSON can't change any figure of any total" {
  account = mixed_account()
  totals = account.sections.map(section => section.total) + [account.total]
  total = totals[each(0..totals.size)]
  forged = match each("quoted", "revised", "change", "unpriced") {
    "quoted" => Total { ..total, quoted: total.quoted + 0.01, change: total.change - 0.01 }
    "revised" => Total { ..total, revised: total.revised + 0.01, change: total.change + 0.01 }
    "change" => Total { ..total, change: total.change + 0.01 }
    else => Total { ..total, unpriced_lines: 0 }
  }

  saved = json.encode(account)
  expect saved.count(json_of(total)) == 1
  expect json.decode<Account>(saved.replace(json_of(total), json_of(forged))) fails json.Error {
    ..,
  }
}

test "JSON whose lines are too large to add up is refused" {
  saved = json.encode(mixed_account())
  forged = saved.replace(`"amount":490.00`, `"amount":92233720368547758.07`)
  expect forged != saved
  expect json.decode<Account>(forged) fails json.Error { .. }
}
