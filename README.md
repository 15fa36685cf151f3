# remeasure

Reprices a quoted archaeological dig from what was really found. Give it the quote and the crew's
registers of features and finds. It returns a revised account for the excavation and for the
cleaning, reporting and storage of the finds, with the working for each new rate and a list of what's
left for negotiation. The library is src/remeasure, and src/main.stet is a small command over it.

    stet build
    tmp/main demo/quote.json demo/features.csv demo/finds.csv

That prints [demo/account.txt](demo/account.txt). `--records` adds the features and bags behind each
line, and `--json` prints the whole account as JSON. It exits with 0 even if some work is unpriced,
with 1 if it refuses the input, 2 if it can't read a file or an argument, and 3 if output was lost.

## Using the library
Add it to your project with `stet add PATH/src/remeasure dig/remeasure`.

```stet
import io
import dig/remeasure
import dig/remeasure/quotes { read_quote }
import dig/remeasure/records { Records, read_bags, read_features }

fn main() {
  quote = read_quote(io.read_text("demo/quote.json"))
  features = read_features(io.read_text("demo/features.csv"))
  bags = read_bags(io.read_text("demo/finds.csv"))
  account = remeasure.revise(quote, Records.new(features, bags))
  Console.print("{account.total.revised}, with {account.total.unpriced_lines} lines unpriced")
}
```
`report.text_of(account)` gives the command's text. To make a quote without JSON, pass a `Draft` to
`Quote.new`.

## The input
Start from the files in demo/. The quote is JSON, and a field marked ? can be left out.

| Field | Meaning |
|-|-|
| `title`? | The name of the dig |
| `band_percent` | How far a quantity may vary, either way, and keep its rate: 0 to 100 |
| `items` | The excavation. Each has a `code`, `description`?, `kind`, `unit` (`each`, `m` or `m2`), `quantity` and `price`. It covers the features of its kind that are `deeper_than`? one depth, with a `depth_up_to`? another. `m3_per_unit` is the soil that it assumes in one unit, as length x width x depth, and `m3_up_to`? is the most soil in one unit that it covers, which has to be at least `m3_per_unit` |
| `finds`? | The materials. Each has a `code`, `material`, the assumed `pieces` and `kg`, `kg_per_box`, and a price each for `cleaning` (per kg), `reporting` (per piece) and `storage` (per box) |
| `comparable`? | `groups`? lists the kinds or materials that are worked alike. `max_size_ratio`? is how many times larger or smaller comparable work may be, 2 by default |

A price is `{"rate": 85, "labor": 60, "fixed": 25}`, all per unit, and the parts have to add up. Put
all that grows with the quantity under `labor`, even a museum's fee per box.

The registers are CSV in UTF-8, with a row for each feature (`feature,kind,length,width,depth`, in
meters) or bag (`bag,material,pieces,kg`). Other columns are ignored.

## How work is priced
- **Within the band,** edges included, an item keeps its quoted rate.
- **Beyond the band,** it costs its labor plus the quoted fixed costs, once. But an underrun never
  costs more than the bottom of the band. With 40 pits quoted at the price above and a band of 20%,
  80 pits cost 5,800 and 10 cost 1,600, while 31 are held at 2,720, the price of 32.
- **The amount can step down just above the band.** The quoted rate has a share of the fixed costs in
  every unit, and an overrun pays them only once. So 48 of those pits cost 48 x 85 = 4,080, but 49
  cost 49 x 60 + 1,000 = 3,940, and it takes 52 to pass 4,080 again. The firm is still paid all of
  its labor and fixed costs.
- **A feature that's too large for its item** is unlisted, and doesn't count toward that item. That's
  when the soil in one unit is over the item's `m3_up_to`: all of a counted feature, a meter of its
  length, or a square meter of its plan. An item with no `m3_up_to` covers any size.
- **An unlisted feature** takes the labor rate of the closest comparable item, scaled by its soil per
  unit. An item is comparable if it's of the same kind or group, and within the size ratio. The same
  kind comes first, then the closest size, then the earlier item.
- **An unlisted material** takes the labor rates and box size of the closest comparable material,
  chosen in the same way by the mean weight of a piece.
- **Anything else** is measured and listed, with no price, and isn't in the total.

## What's proved, and what's tested
The proofs start from a `Draft` and lists of features and bags, and end at the `Account`.

**What's accepted**
- A quote is refused just when it repeats a code or a material, or has two items for the same kind
  at the same depth, whatever their size limits. The registers are refused just when one repeats a
  number. What's accepted is kept as it was given.
- A dig within all of these limits is never refused as too large. They aren't enforced, but
  nothing is proved about which larger digs are accepted.
  - The quote has up to 1,000 items and 1,000 materials, rates up to 1,000,000, quantities up to 10
    million, boxes that hold at least 0.1 kg, and a `max_size_ratio` up to 100.
  - Each feature is up to 10 km long, 1 km wide and 100 m deep. Their number, their lengths in m and
    their areas in m2 add up to at most 10 million.
  - The bags in all, and each material as quoted, have up to 10 million pieces and 1,000 tonnes.

**Each line of any account**
- Each recorded feature is in exactly one line, which is that of the item that covers it, if there
  is one. Each bag is likewise in exactly one line of each of cleaning, reporting and storage.
- A line's quantity is what its records measure. The boxes hold all of a material's finds, and one
  fewer wouldn't.
- A quoted line has its own item's rate and quantity, and the quote's band. Its basis, amount, new
  rate, split into labor and fixed costs, and the edge that it's held at are as described above.
- Unlisted work is unpriced just when nothing is comparable, and gives the right reason. Otherwise
  it names the closest item, the earlier in a tie, and is charged at that item's labor rate, scaled
  by soil for a feature.
- Each total is the sum of its priced lines, and counts the unpriced ones.

**What never happens to either side**
- A quantity within the band is never charged at anything but the quoted rate.
- An overrun recovers exactly the quoted fixed costs, and is never held at the top of the band.
- No overrun costs over a penny more than it would at the quoted rate, or over a penny less than was
  quoted.
- An underrun never costs more than was quoted, nor recovers more fixed costs.
- More of a quoted item or treatment never costs less, unless it goes from within the band to above
  it. Its labor is always paid for.
- No feature is measured under a quoted item whose size limit it exceeds.
- A derived rate is never more than `max_size_ratio` times the labor rate that it's from, to the
  nearest penny.
- No input makes this project's own code overflow an amount or read out of range.

**Only tested**
- Reading the JSON and CSV, including that each row becomes one record, and which spellings count as
  the same name.
- Writing the text and JSON, and all of the command: its arguments, messages and exit codes.
- Each line's description, the order of unlisted materials, and the two small tables that name the
  unit of an item and of a treatment, which the proofs share with the code.
- That recording one more feature never lowers the total, unless it takes an item from within the
  band to above it, and then by no more than the extra fixed costs that the item had recovered. One
  more bag can lower it by the same step, or if its material is unlisted.

A separate model checks every figure, and the printed text, on generated quotes and digs. The rules
on a single value, such as that a price's parts add up or that `m3_up_to` is at least `m3_per_unit`,
are checked at run time as it's read or made.
