# remeasure

This program reprices an archaeological dig from what was really found. A firm quotes for an assumed
number of pits, ditches and finds, and the ground proves different. You give the program the quote and
the crew's records, and it prints a revised account for the excavation and for the cleaning, reporting
and storage of the finds. The account shows how each new rate was reached, and lists any work that's
left for negotiation. Once you add the prices that were agreed for that work, it issues a final account.

It's a library, in src/remeasure, with a small command over it, in src/main.stet.

## The words that it uses
- A **feature** is something that was dug, such as a pit or a ditch. The finds are kept in **bags**, each
  of one **material**, such as pottery. The crew lists its features in one **register**, and its bags in
  another.
- An **item** is an entry in the quote, such as 5 shallow pits at 85.00 each. The quote has an entry for
  each material that it expects, too.
- Each quoted rate has two parts. **Labor** is all that grows with the quantity. **Fixed costs**, such as
  bringing plant to the site, are the same however much is found, and the rate has one unit's share.
- The **band** is how far a quantity may be from the quoted one and keep its rate, such as 20% either
  way. A quantity above the band is an **overrun**, and one below it is an **underrun**.
- Work that the quote doesn't cover is **unlisted**. The two sides may settle its price in an
  **agreement**. Otherwise it gets a **derived rate**, which is worked out from the closest comparable
  item, or it's left **unpriced** if there's no such item.

## Repricing a dig
The folder demo/ has a quote and the two registers for a small dig. Build the command, and run it on them:

    stet build
    tmp/main demo/quote.json demo/features.csv demo/finds.csv

These are the first and last parts of what it prints. [demo/account.txt](demo/account.txt) has all of it.

```text
Revised account: Mill Lane, Area A
Quoted rates hold within 20% of each quoted quantity.

Excavation
Item  Description                  Unit  Quoted    Rate  Measured  New rate    Amount  Basis
P1    Pits to 0.5 m deep           each       5   85.00         9     73.89    665.00  overrun
P2    Pits 0.5 to 1.2 m deep       each       2  300.00         2    300.00    600.00  within band
D1    Ditches                      m         40   50.00        49     48.16  2,360.00  overrun
L1    Occupation layers            m2        60   12.00        27     14.44    390.00  underrun
F112  pit, 1.8 x 1.6 x 1.5 m       each       -       -         1    518.40    518.40  derived
F203  gully, 9 x 0.7 x 0.4 m       m          -       -         9     16.00    144.00  derived
F401  posthole, 0.6 x 0.6 x 0.4 m  each       -       -         1     21.60     21.60  derived
F402  well, 2.2 x 2.2 x 4.5 m      each       -       -         1         -         -  unpriced
F501  grave, 1.9 x 0.6 x 0.7 m     each       -       -         1         -         -  unpriced

...

Summary
                      Quoted   Revised     Change
Excavation          3,745.00  4,699.00    +954.00  and 2 unpriced lines
Cleaning of finds     436.00    683.00    +247.00  and 1 unpriced line
Reporting on finds  1,240.00  1,878.20    +638.20  and 1 unpriced line
Storage of finds      475.00    685.00    +210.00  and 1 unpriced line
Total               5,896.00  7,945.20  +2,049.20  and 5 unpriced lines
```

The quote assumed 5 shallow pits, and the crew dug 9. That's an overrun, so P1 costs 9 x 60.00 of labor,
plus its 125.00 of fixed costs just once. The quote has no item for the gully F203, so its rate is derived
from that for ditches. Nothing is comparable to the well or the grave, so they aren't in the total.

Add `--records` to list the features and bags behind each line, or `--json` to print the whole account as
JSON. The command exits with 0 even if some work is unpriced. It exits with 1 if it refuses the input,
with 2 if it can't read a file or an argument, and with 3 if it can't write all of the output.

## Settling the account
The demo leaves five lines unpriced: a well, a grave, and the cleaning, reporting and storage of some
leather. For each kind with an unpriced feature, the account's "Figures to negotiate on" give the number,
m, m2 and m3 that a rate for that kind would take, which includes any of its features that now have a
derived rate. [demo/agreed.csv](demo/agreed.csv) is the register of what the two sides agreed:

| `agreement` | `work` | `covers` | `unit` | `price` | `kg_per_box` | What it comes to |
|-|-|-|-|-:|-:|-|
| A1 | excavation | F402 | sum | 3200 | | 3,200.00 for the well |
| A2 | excavation | grave | each | 450 | | 450.00, as there's one grave |
| A3 | cleaning | leather | each | 35 | | 105.00 for 3 pieces |
| A4 | reporting | leather | sum | 180 | | 180.00 for all of the leather |
| A5 | storage | leather | box | 120 | 0.25 | 240.00, as 0.42 kg needs 2 boxes |

    tmp/main demo/quote.json demo/features.csv demo/finds.csv --agreed demo/agreed.csv --final

That prints a "Final account" of 12,120.20, against the 5,896.00 that was quoted. If any lines are
unpriced, `--final` prints no account, says how many and which is first, and exits with 1. In the
JSON, an agreed line's price is under `agreed`, the figures are `to_negotiate`, and `final` is true
or false.

## How work is priced
- **Within the band,** edges included, an item keeps its quoted rate.
- **Beyond the band,** it costs its labor plus the quoted fixed costs, once. But an underrun never
  costs more than the bottom of the band. Say that 40 pits are quoted with a band of 20%, at 85 each,
  of which 60 is labor. The fixed costs are then 1,000. So 80 pits cost 5,800, 10 cost 1,600 and none at
  all cost 1,000, while 31 are held at 2,720, the price of 32.
- **The amount can step down just above the band.** The quoted rate has a share of the fixed costs in
  every unit, and an overrun pays them only once. So 48 of those pits cost 48 x 85 = 4,080, but 49
  cost 49 x 60 + 1,000 = 3,940, and it takes 52 to pass 4,080 again. The firm is still paid all of
  its labor and fixed costs.
- **A feature that's too large for its item** is unlisted, and doesn't count toward that item. That's
  when the quote gives the item a size limit, `m3_up_to`, and one unit of the feature has more soil. A
  unit is all of a counted feature, a meter of its length, or a square meter of its plan. An item with
  no limit covers any size.
- **An agreement** prices only unlisted work, and comes before a derived rate. A rate for a kind takes
  each feature of that kind that no item covers, unless the feature has its own sum. An agreement is
  one line, after the quoted ones, that costs its price times its whole quantity. It has no band or
  fixed costs, and is never lent to other work. A rate that finds no work, and isn't refused, stays in
  the account at 0, so that a misspelling shows. It doesn't stop a final account.
- **Any other unlisted feature** takes the labor rate of the closest comparable item, scaled by its
  soil per unit. The quote puts kinds that are worked alike in groups, and says how many times larger
  or smaller comparable work may be. An item is comparable if any of its names is of the same kind or
  group, and it's within that ratio, even if the feature is too deep or too large for it. The same kind
  comes first, then the closest size, then the earlier item. A derived rate can go into a final account.
- **Other work on an unlisted material** takes the labor rates and box size of the closest comparable
  material, chosen in the same way by the mean weight of a piece.
- **Anything else** is measured and listed, with no price, and isn't in the total.

## The quote
Start from [demo/quote.json](demo/quote.json). The quote is JSON, and is refused if it has a field that
isn't listed here. A field marked ? can be left out.

| Field | Meaning |
|-|-|
| `title`? | The name of the dig |
| `band_percent` | The band, from 0 to 100 |
| `items` | A list of the items of excavation |
| `finds`? | A list of the materials |
| `comparable`? | What may be compared, to derive a rate |

Each item has these fields:

| Field | Meaning |
|-|-|
| `code` | Its code in the account, which no other item or material may have |
| `description`? | What the account calls it, which is otherwise its `kind` |
| `kind` | The kind of feature that it covers |
| `also`? | Other names for that kind |
| `deeper_than`? | It covers only features that are deeper than this, in meters |
| `depth_up_to`? | It covers only features that are no deeper than this |
| `unit` | `each` to count its features, `m` to measure their length, or `m2` their area in plan |
| `quantity` | How many units the quote assumes |
| `price` | The price of one unit |
| `m3_per_unit` | The soil that it assumes in one unit, as length x width x depth |
| `m3_up_to`? | The most soil in one unit that it covers, which has to be at least `m3_per_unit` |

Each material has these:

| Field | Meaning |
|-|-|
| `code` | Its code in the account |
| `material` | Its name, which is also what the account calls it |
| `also`? | Other names for it |
| `pieces`, `kg` | How many pieces the quote assumes, and their weight |
| `kg_per_box` | What a box holds. Materials don't share boxes, and part of a box counts as a whole one |
| `cleaning` | The price of cleaning one kg |
| `reporting` | The price of reporting on one piece |
| `storage` | The price of storing one box |

And `comparable` has these:

| Field | Meaning |
|-|-|
| `groups`? | Lists of the kinds or materials that are worked alike |
| `max_size_ratio`? | How many times larger or smaller comparable work may be, which is 2 by default |

A price is written as `{"rate": 85, "labor": 60, "fixed": 25}`, all per unit, and the parts have to add
up. Put all that grows with the quantity under `labor`, even a museum's fee per box.

`also` lists other names for an item or a material, for when the crew doesn't use the quote's words, or
one item prices both pits and postholes:

    {"code": "P1", "kind": "pit", "also": ["pits", "scoop", "posthole"], ...}
    {"code": "M1", "material": "pottery", "also": ["pot"], ...}

The item then covers features under any of those names, within its usual limits of depth and size, and
the material's bags all share its boxes. The names belong to just that item, so if pits have an item
for each depth, give "pits" to each of them. Unlisted work keeps the name that it was recorded under,
which is the one that an agreed rate has to use. Two items can share a name only at different depths,
and two materials never can.

## The registers
The registers are CSV in UTF-8, with a row for each feature (`feature,kind,length,width,depth`, in
meters) or bag (`bag,material,pieces,kg`). Other columns are ignored. A feature's or a bag's number may
be used only once, so give each slot through a ditch its own.

The register of agreements (`agreement,work,covers,unit,price`) is read in the same way. A price of 0
waives the work. Put all of the agreements in one file, since a second `--agreed` exits with 2, even if
it names the same file.

| `work` | `covers` | `unit` |
|-|-|-|
| `excavation` | A feature's number | `sum` |
| `excavation` | A kind | `each`, `m`, `m2` or `m3` |
| `cleaning`, `reporting` or `storage` | A material, with all of its bags | `sum`, `kg` or `each` (a piece) |
| `storage` | The same | `box`, with its size in a column `kg_per_box`, which is otherwise blank or absent |

That register is refused if it repeats a reference, or has two agreements for one feature, one kind or
the same work on one material. So is a sum for something that isn't recorded, or for a feature that a
quoted item covers. So is any agreement for a quoted material, under any of its names, even if none of it
was found. One feature takes a sum, so a rate for excavation is refused if it covers a recorded feature's
number that isn't also a recorded feature's kind.

### Ditto marks
CSV takes all that's between two quote marks for one cell, so a ditto (`"`) or a stray quote can join
rows. Any register is therefore refused if two lines of one row each have enough commas for a full row,
counting those between quote marks too. A full row has a cell for each heading, and the headings are a
row like any other. The message gives the line where the row starts. Other notes of several lines are
read, as is a ditto that a spreadsheet has saved (`""""`).

That rule has a limit, since a stray quote can't always be told from a note. A real note is refused if
it fills two lines with commas, so put it on one. And stray quotes can still hide a row with no warning
unless two of the lines that they join are full. That can happen if a line leaves off its last cell, or
if a stray quote in the headings takes in all of the rows and so adds to the number of columns.

### Other mistakes that can be read as good records
Each of these can give a wrong account with no warning, so check the registers for them.
- **A register that's cut short** is read as far as it goes, if its last row still makes sense. A file
  that ends partway through the weight `11.48` can give a bag of 1 kg, and the later bags are lost.
- **A comma in a number** shifts the cells after it, and is accepted if the row also leaves off an empty
  last cell. Under the headings `agreement,work,covers,unit,price,notes`, the row
  `A1,excavation,F402,sum,3,200` bills the well at 3.00.
- **A row of totals** is taken for one more record, if it fills the columns that are used. Adding
  `Total,,pottery,1500,24.9` to demo/finds.csv doubles the pottery.
- **A length and a width that are swapped** are taken as they're written, so a ditch is measured across.

## Using the library
Add it to your project with `stet add PATH/src/remeasure dig/remeasure`.

```stet
import io
import dig/remeasure
import dig/remeasure/quotes { read_quote }
import dig/remeasure/records { Records, read_bags, read_features }

fn main() {
  quote = read_quote(io.read_text("demo/quote.json"))
  features = read_features(io.read_text("demo/features.csv"))
  bags = read_bags(io.read_text("demo/finds.csv"))
  account = remeasure.revise(quote, Records.new(features, bags))
  Console.print("{account.total.revised}, with {account.total.unpriced_lines} lines unpriced")
}
```
`report.text_of(account)` gives the command's text. To make a quote without JSON, pass a `Draft` to
`Quote.new`. There, `also` is a field of `Item` and of `Material`. Agreements, such as those from
`agreements.read_agreements(text)`, are an optional third argument of `revise`, and
`remeasure.finalize(account)` makes an account final.

An account can be saved by `json.encode` and read back by `json.decode<Account>`, which refuses it if
any total, for a section or for the whole, isn't that of its lines. The lines aren't priced again, so
this won't notice one that was changed along with its totals. Code that builds or edits an `Account` or
a `Section` so that it doesn't add up panics there.

## What's proved, and what's tested
What's proved holds for every input, while what's tested has been tried on examples and on generated
inputs. `stet prove` checks the proofs, and `stet test --scripts` runs the tests.

The proofs start once the quote, the features, the bags and the agreements have been read, and they end
at the account's figures. Reading the files and printing the account are only tested.

The rules on a single value are checked at run time, as it's read or made. Those include that a price's
parts add up, that `m3_up_to` is at least `m3_per_unit`, that an agreement's unit and `kg_per_box`
suit its work, that an account's totals are those of its lines, and that one marked final has no
unpriced line.

### Proved: what's accepted, once it has been read
- A quote is refused just when it repeats a code, has two materials that share a name, or has two
  items that share a name at the same depth, whatever their size limits. The registers are refused
  just when one repeats a number. What's accepted is kept as it was given.
- Agreements are refused just when two share a reference or price the same work, or when one is for a
  quoted material, or is a sum for a feature that an item covers or for something that isn't recorded,
  or is a rate for excavation that names a recorded feature and no recorded kind.
- A dig within all of these limits is never refused as too large. They aren't enforced, but
  nothing is proved about which larger digs are accepted.
  - The quote has up to 1,000 items and 1,000 materials, rates up to 1,000,000, quantities up to 10
    million, boxes that hold at least 0.1 kg, and a `max_size_ratio` up to 100.
  - Each feature is up to 10 km long, 1 km wide and 100 m deep. The number of features, plus their
    total length in m, plus their total area in m2, is at most 10 million.
  - The bags in all, and each material as quoted, have up to 10 million pieces and 1,000 tonnes.
  - Each agreed price is up to 1,000,000, and each agreed box holds at least 0.1 kg.

### Proved: each line of any account
- Each recorded feature is in exactly one line, which is that of the item that covers it, if there
  is one. Each bag is likewise in exactly one line of each of cleaning, reporting and storage.
- A line's quantity is what its records measure. The boxes hold all of a material's finds, and one
  fewer wouldn't.
- A quoted line is priced from its own item's rate and quantity and the quote's band, as "How work is
  priced" says. That goes for its amount, its new rate and all of its working.
- Each agreement has one line, after the quoted ones and in the register's order. It has just the
  unlisted records that the agreement takes, and costs the agreed price times their quantity, or
  times 1 for a sum. It adds nothing to the quoted total.
- Other unlisted work is unpriced just when nothing is comparable, and gives the right reason.
  Otherwise it names the closest item, the earlier in a tie, and is charged at that item's labor
  rate, scaled by soil for a feature.
- There are figures to negotiate on for just the kinds that have an unpriced feature. They measure
  the features of that kind that have neither a quoted item nor an agreed sum.
- Each total is the sum of its priced lines, and counts the unpriced ones.

### Proved: what never happens to either side
- A quantity within the band is never charged at anything but the quoted rate.
- An overrun recovers exactly the quoted fixed costs, and is never held at the top of the band.
- No overrun costs over a penny more than it would at the quoted rate, or over a penny less than was
  quoted.
- An underrun never costs more than was quoted, nor recovers more fixed costs.
- More of a quoted item, or of the work on a quoted material, never costs less, unless it goes from
  within the band to above it. Its labor is always paid for.
- No feature is measured under a quoted item whose size limit it exceeds.
- A quoted line has the same records, quantity and price whichever of its names the crew used for its
  features or bags. The total may still differ, since a feature that's outside the item's limits is
  priced by the name that it was recorded under.
- A derived rate is never more than `max_size_ratio` times the labor rate that it's from, to the
  nearest penny.
- Agreements never change a quoted line's records, quantity or price. They change an unlisted feature
  only if one names it or its kind, and work on an unlisted material only if one names that work on it.
- A price for excavation that names a recorded feature, and no recorded kind, is never left unbilled.
  If there's an account, that feature is in an agreed line for that amount.
- `finalize` refuses an account just when it has an unpriced line, and otherwise changes nothing but
  to mark it final.
- A final account's totals are the sums of its lines, even if it was read back or built by hand. That
  rests on the check at run time, which is proved to pass just the totals that are right.
- No input makes this project's own code overflow an amount or read out of range.

### Only tested
- Reading the JSON and CSV is only tested. That includes that each row becomes one record, that two full
  lines are never read as one row, and which spellings count as the same name.
- So is writing the text and JSON, and all of the command, with its arguments, messages and exit codes.
- So are each line's description, the order of unlisted materials and of the figures to negotiate on, and
  which agreement or line a refusal names.
- Tests check that a quoted or derived line shows the right unit, and that cleaning, reporting and
  storage each take the agreements for that work. The proofs share two small tables of these with the code.
- Tests check that recording one more feature never lowers the total, unless it takes an item from within
  the band to above it, and then by no more than the extra fixed costs that the item had recovered. One
  more bag can lower it by the same step, or if its material is unlisted.

A separate model checks every figure, and the printed text, on generated quotes, digs and agreements,
both with and without other names.
