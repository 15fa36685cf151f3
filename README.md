# remeasure

Reprices a quoted archaeological dig from what was really found. Give it the quote and the crew's
registers of features and finds. It returns a revised account for the excavation and for the
cleaning, reporting and storage of the finds, with the working for each new rate and a list of what's
left for negotiation. The library is src/remeasure, and src/main.stet is a small command over it.

    stet build
    tmp/main demo/quote.json demo/features.csv demo/finds.csv

That prints [demo/account.txt](demo/account.txt). `--records` adds the features and bags behind each
line, and `--json` prints the whole account as JSON. It exits with 0 even if some work is unpriced,
with 1 if it refuses the input, 2 if it can't read a file or an argument, and 3 if output was lost.

## Using the library
Add it to your project with `stet add PATH/src/remeasure dig/remeasure`.

```stet
import io
import dig/remeasure
import dig/remeasure/quotes { read_quote }
import dig/remeasure/records { Records, read_bags, read_features }

fn main() {
  quote = read_quote(io.read_text("demo/quote.json"))
  features = read_features(io.read_text("demo/features.csv"))
  bags = read_bags(io.read_text("demo/finds.csv"))
  account = remeasure.revise(quote, Records.new(features, bags))
  Console.print("{account.total.revised}, with {account.total.unpriced_lines} lines unpriced")
}
```
`report.text_of(account)` gives the command's text. To make a quote without JSON, pass a `Draft` to
`Quote.new`.

## The input
Start from the files in demo/. The quote is JSON, and a field marked ? can be left out.

| Field | Meaning |
|-|-|
| `title`? | The name of the dig |
| `band_percent` | How far a quantity may vary, either way, and keep its rate: 0 to 100 |
| `items` | The excavation. Each has a `code`, `description`?, `kind`, `unit` (`each`, `m` or `m2`), `quantity` and `price`. It covers the features of its kind that are `deeper_than`? one depth, with a `depth_up_to`? another. `m3_per_unit` is the soil that it assumes in one unit, as length x width x depth |
| `finds`? | The materials. Each has a `code`, `material`, the assumed `pieces` and `kg`, `kg_per_box`, and a price each for `cleaning` (per kg), `reporting` (per piece) and `storage` (per box) |
| `comparable`? | `groups`? lists the kinds or materials that are worked alike. `max_size_ratio`? is how many times larger or smaller comparable work may be, 2 by default |

A price is `{"rate": 85, "labor": 60, "fixed": 25}`, all per unit, and the parts have to add up. Put
all that grows with the quantity under `labor`, even a museum's fee per box.

The registers are CSV, with a row for each feature (`feature,kind,length,width,depth`, in meters) or
bag (`bag,material,pieces,kg`). Other columns are ignored.

## How work is priced
- **Within the band,** edges included, an item keeps its quoted rate.
- **Beyond the band,** it costs its labor plus the quoted fixed costs, once. But an overrun never
  costs less than the top of the band, nor an underrun more than the bottom. With 40 pits quoted at
  the price above and a band of 20%, 48 to 51 pits cost 4,080, 80 cost 5,800, and 10 cost 1,600.
- **An unlisted feature** takes the labor rate of the closest comparable item, scaled by its soil per
  unit. An item is comparable if it's of the same kind or group, and within the size ratio. The same
  kind comes first, then the closest size, then the earlier item.
- **An unlisted material** takes the labor rates and box size of the closest comparable material,
  chosen in the same way by the mean weight of a piece.
- **Anything else** is measured and listed, with no price, and isn't in the total.

## What's proved, and what's tested
These are proved for any input that yields an account:
- Each recorded feature is in exactly one line. Each bag is in exactly one line of each of cleaning,
  reporting and storage.
- Each total is the sum of its priced lines, and counts the unpriced ones.

It's also proved that no input makes this project's own code overflow an amount or read out of range.

These are proved of the functions that apply each rule:
- A quantity within the band is charged at the quoted rate.
- An overrun recovers exactly the quoted fixed costs, or else costs just what the top of the band
  does. A larger overrun never recovers more fixed costs.
- More of an item never costs less, and its labor is always paid for.
- The item that's chosen for unlisted work is comparable, and no comparable item is closer. None is
  chosen only if none is comparable.
- The boxes hold all of a material's finds, and one fewer wouldn't.

That each line gives those functions the right records, rates and sizes is only tested, against a
separate model on generated digs. Also only tested are reading the files, accepting good input,
breaking ties, the new rate that's shown beyond the band, and the text and JSON output.
