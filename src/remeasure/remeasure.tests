import ./quotes { read_quote }
import ./samples {
  account_of, agreements_of, bags_of, features_of, finds_quote, sample_dig, sample_quote, summaries,
}

// The lines that follow the quote's four items.
fn beyond_the_quote(features: [Text], agreed: [Text]) -> List<Text> {
  found = Records.new(features_of(features), [])
  account = revise(read_quote(sample_quote), found, agreements_of(agreed))
  summaries(account.sections[0].lines[4..])
}

// Quoted items, and totals

test "each feature is measured under its item, and a kiln is left for negotiation" {
  account = account_of(sample_dig)
  expect summaries(account.sections[0].lines) == [
    "P1 2.000 each 245.00 [F1 F4]",
    "P2 2.000 each 600.00 [F2 F7]",
    "D1 20.000 m 900.00 [F3 F5]",
    "L1 0.000 m2 40.00 []",
    "F6 1.000 each unpriced [F6]",
  ]
  expect account.sections[0].lines[4].description == "kiln, 2 x 1.5 x 0.8 m"
  expect account.total == Total { quoted: 1765, revised: 1785, change: 20, unpriced_lines: 1 }
}

test "the revised rate is the amount per unit, if there are any units" {
  rates = account_of(sample_dig).sections[0].lines[..4].map(line => {
    :quoted(repriced) = line.price else panic("the quote's items come first")
    repriced.revised_rate
  })

  expect rates == [122.50, 300, 45, none]
}

test "a feature that takes its item above the band can lower the total" {
  at_the_top = account_of(["F1,ditch,12,1,0.5"])                      // 12 x 50.00
  above_it = account_of(["F1,ditch,12,1,0.5", "F2,ditch,0.1,1,0.5"])  // 12.1 x 40.00 + 100.00
  expect above_it.total.revised - at_the_top.total.revised == -16
}

test "an empty site costs the fixed costs" {
  expect account_of([]).total
    == Total { quoted: 1765, revised: 385, change: -1380, unpriced_lines: 0 }
}

test "the extra cleaning, reporting and storage each have a total" {
  bags = bags_of(["B1,pottery,550,25", "B2,brick,100,20", "B3,leather,1,1"])
  account = revise(read_quote(finds_quote), Records.new([], bags))
  expect account.sections.map(section => (section.work, section.total.change))
    == [(:excavation, 0), (:cleaning, 270), (:reporting, 55), (:storage, 210)]
  expect account.total == Total { quoted: 1380, revised: 1915, change: 535, unpriced_lines: 3 }
}

// Unlisted features with no agreement

test "an unlisted feature is measured as its closest item is, at that item's labor for its size" {
  account = account_of([
    "F1,posthole,0.6,0.6,0.5",  // 0.18 m3, so 60.00 x 0.18 / 0.4
    "F2,posthole,1,1,1",        // 1 m3 is nearer to P2's 2 m3 than to P1's 0.4 m3
    "F3,pit,2,1,1.5",           // deeper than any item, so 240.00 x 3 / 2
    "F4,gully,9,0.5,0.4",       // 9 m at 40.00 x 0.2 / 0.5
    "F5,floor,3,2,0.1",         // 6 m2 at 10.00 x 0.1 / 0.2
  ])
  expect summaries(account.sections[0].lines[4..]) == [
    "F1 1.000 each 27.00 [F1]",
    "F2 1.000 each 120.00 [F2]",
    "F3 1.000 each 360.00 [F3]",
    "F4 9.000 m 144.00 [F4]",
    "F5 6.000 m2 30.00 [F5]",
  ]

  // They don't count toward the quantities of the items that lent their rates.
  expect account.sections[0].lines[..4] == account_of([]).sections[0].lines[..4]
}

test "a feature with no comparable item has no price, and says why" {
  account = account_of(["F1,kiln,1,1,0.4", "F2,pit,2,2,1.501", "F3,posthole,0.1,0.1,0.1"])
  expect account.sections[0].lines[4..7].map(line => line.price)
    == [:unpriced(:nothing_alike), :unpriced(:too_different), :unpriced(:too_different)]
  expect account.total == Total { ..account_of([]).total, unpriced_lines: 3 }
}

test "kinds are negotiated in the order of their first unpriced feature, less any with a sum" {
  features = features_of([
    "F1,pit,2,1,1.5",  // derived
    "F2,kiln,1,1,1",
    "F3,pit,1,1,0.3",  // quoted
    "F4,Pit,4,4,2",
    "F5,pit,5,5,5",
    "F6,well,9,9,9",
  ])
  agreed = agreements_of(["A1,excavation,F5,sum,1,", "A2,excavation,F6,sum,1,"])
  account = revise(read_quote(sample_quote), Records.new(features, []), agreed)
  expect account.to_negotiate.map(each => "{each.kind} {each.number} {each.m} {each.m2} {each.m3}")
    == ["kiln 1 1.000 1.000 1.000", "Pit 2 6.000 18.000 35.000"]
}

// Agreements

test "a rate takes what no item covers, but not a feature that has a sum" {
  pits: List<Text> = [
    "F1,pit,1,1,0.3", "F2,pit,2,1,1.5", "F3,Pit,2,1,2", "F4,well,1,1,1", "F5,pit,9,9,9",
  ]
  expect beyond_the_quote(pits, ["A1,excavation,pit,each,100,", "A2,excavation,f3,sum,0,"])
    == ["A1 2.000 each 200.00 [F2 F5]", "A2 1.000 sum 0.00 [F3]", "F4 1.000 each unpriced [F4]"]
}

test "each feature is rounded as it's measured, and the amount just once" {
  stakes: List<Text> = ["F1,stake,0.25,0.25,0.2", "F2,stake,0.25,0.25,0.2"]
  (unit, expected) = each(("m", "0.500 m 0.25"), ("m2", "0.126 m2 0.06"), ("m3", "0.026 m3 0.01"))
  expect beyond_the_quote(stakes, ["A1,excavation,stake,{unit},0.5,"]) == ["A1 {expected} [F1 F2]"]
}

test "a rate that finds no work keeps its line" {
  expect beyond_the_quote(["F1,kiln,1,1,1"], ["A1,excavation,kilns,m3,50,"])
    == ["A1 0.000 m3 0.00 []", "F1 1.000 each unpriced [F1]"]
}

// Figures that are too large

test "a quantity that doesn't fit is refused" {
  expect account_of(["F1,layer,9000000000000,9000000000000,1"]) fails TooLarge {}
  expect account_of([
    "F1,ditch,9000000000000000,1,1", "F2,ditch,9000000000000000,1,1",
  ]) fails TooLarge {}
}

test "a vast layer at a vast rate is still priced to the penny" {
  dear = sample_quote.replace(`"rate": 12, "labor": 10,`, `"rate": 1000000, "labor": 999998,`)
  expect summaries(account_of(["F1,layer,9999.999,998.999,100"], dear).sections[0].lines[3..])
    == ["L1 9989989.001 m2 9989969021062.00 [F1]"]  // 9,989,989.001 x 999,998.00 + 40.00
}

test "an agreed line is refused only if its own figures don't fit" {
  vast = "F1,cave,100000,100000,100000"
  expect beyond_the_quote([vast], ["A1,excavation,cave,m3,1,"])
    == ["A1 1000000000000000.000 m3 1000000000000000.00 [F1]"]
  expect beyond_the_quote([vast], ["A1,excavation,cave,m3,100,"]) fails TooLarge {}
  side = each("1000000", "9000000000000000")
  expect beyond_the_quote(
    ["F1,cave,{side},{side},{side}"],
    ["A1,excavation,cave,m3,0,"],
  ) fails TooLarge {}
}
