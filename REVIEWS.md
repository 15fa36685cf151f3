# Reviews

## 2027-01-07, at f6b9bfd
One bug was found: ditto marks can still drop a row from a register, with no warning.

### What was tried
- **Reading:** odd numbers, headings, line endings, encodings and JSON values; swapped, repeated, piped
  and cut-short files; all 256 patterns of dittos in four columns of two rows; and 4,000 random
  corruptions of the demo's four inputs. Nothing panicked.
- **Other names:** bad and shared `also` lists, and how they meet depths, derived rates, agreements and
  `--final`. 300 shuffled and renamed copies of the demo all settled at 12,120.20.
- **The library,** from another project: README.md's example, a `Draft` with `also`, `finalize`, and an
  account's round trip through JSON.
- **Size:** test/large.sh takes 2 s. 20,000 unlisted features against 1,000 items and 20 groups take
  3 s, and 5,000 against 1,000 items and 500 groups take 15 s, which is far beyond a real quote.

### Bug 1: three dittos in a row lose a record, even from a final account
**Input.** The demo's quote, a register of finds with just its headings, `--final --records`, and:

    feature,kind,length,width,depth,area,dug by,date
    F1,ditch,10,1,0.6,A,JS,4 Jan
    F2,ditch,10,1,0.6,",","
    F3,ditch,25,1,0.6,",","

**Right answer.** It's refused with exit code 1. NOTES.md says that a register is refused if dittos
join two lines that are full rows, with numbers in the same column, and these are. It is refused when
only the date is a ditto. With the dittos written out, D1 is 45 m, within the band, at 2,250.00, and
the total is 3,152.00.

**What it did.** It exited with 0 and printed a final account of 2,102.00, which is 1,050.00 short. D1
is an underrun of 20 m, measured from F1 and F2. F3 is in no line, against rule 4 and SPEC.md.

The other two registers lose rows in the same way:
- **Finds.** With the demo's quote and no features, B3 is charged for 640 pieces and 11.48 kg, but is
  listed as B2, and B2's own 385 pieces and 6.2 kg are lost. The final account is 2,472.86, and with
  the dittos written out it's 2,944.94.

      bag,site,area,feature,material,pieces,kg
      B1,ML27,A,F101,pottery,210,3.15
      B2,",",",pottery,385,6.2
      B3,",",",pottery,640,11.48

- **Agreements.** With the demo's three inputs, A6 is lost and F112 stays derived, at 518.40. The final
  account is 12,120.20, and with the dittos written out it's 12,501.80.

      agreement,work,covers,unit,price,kg_per_box,for us,for client,date
      A1,excavation,F402,sum,3200,,JS,PK,4 Jan
      A2,excavation,grave,each,450,,JS,PK,4 Jan
      A3,cleaning,leather,each,35,,JS,PK,4 Jan
      A4,reporting,leather,sum,180,,JS,PK,4 Jan
      A5,storage,leather,box,120,0.25,",","
      A6,excavation,F112,sum,900,,",","

Of the 256 patterns, 16 lose the second row, such as `x,x,",x` above `x,",","`. Each has three dittos
in at least one of the rows.

Two full rows are also lost to a stray quote in the headings, which is less likely. This exits with 0,
and measures D1 from F3 alone:

    feature,kind,length,width,depth,"notes
    F1,ditch,10,1,0.6,
    F2,ditch,10,1,0.6,nail 6"
    F3,ditch,25,1,0.6,

### For the owner to decide
NOTES.md allows these or leaves them open, but each can give a wrong bill with exit code 0.

1. **A stray quote loses a row if either line has a comma too many or too few.** NOTES.md only promises
   to catch full rows. Under the headings `feature,kind,length,width,depth,notes`, the line
   `F1,ditch,10,1,0.6,"ash, bone` and then `F2,ditch,25,1,0.6,nail 6"` give 10 m of ditch, and no F2.
2. **A second `--agreed` silently replaces the first.** Put a file with `A6,excavation,F112,sum,900`
   before demo/agreed.csv. The final account is 12,120.20, not 12,501.80, with no sign of A6.
3. **A rate that finds no work doesn't stop a final account.** Add `A6,excavation,F112,each,900,` to
   demo/agreed.csv, with `each` for `sum`. F112 is billed at its derived 518.40, and the only sign is a
   line of 0.00. Other names make this easier to do: if P1 and P2 both have `"also": ["pits"]` and F112
   is recorded as `pits`, a rate for `pit` misses it in the same way.
4. **A register that's cut short in its last number is accepted.** demo/finds.csv, cut after the first
   digit of B3's 11.48, gives 6,550.30. The missing line break at its end is the only clue.
5. **A number that's spelled two ways is charged twice.** Recording F201 again as `F 201` takes D1 from
   49 m to 80.5 m.

The owner has already ruled on these, and they work as NOTES.md says:
- An empty site costs 1,302.00 under the demo's quote.
- With no `m3_up_to`, a pit of 20 x 20 x 0.5 m adds 60.00.
- If D1 has no labor, the gully F203 is derived at 0.00, and goes into a final account.
- One more bag of tile, of 1 piece and 5 kg, leaves all of the tile unpriced, and takes 168.00 off.

## 2027-01-07, a second review, at 7fb05ee
One small bug was found: a control character hides a repeated number. The bug above is still open, and
is the worse of the two.

### What was tried
- **Pricing, from the files to the printed text:** 4,000 random digs, against a calculator in exact
  fractions that follows README.md and NOTES.md. They had ties, edges of bands and depths, size limits,
  other names and agreements. Their registers were saved as a spreadsheet would save them, with shuffled
  columns, notes of several lines, and names that hold commas, quotes and accents. All 126,436 lines
  matched, and so did each total and whether `--final` was refused.
- **Dittos in the columns that are used too:** 4,095 patterns over three rows, with up to two in a row.
  All were refused.
- **Reading:** huge exponents, numbers past 64 bits, repeated and deeply nested JSON, control characters,
  two registers joined end to end, 16,384 columns, a million empty rows, and a note of 500,000 lines.
  Nothing panicked or took over 2 s.
- **The command:** a full disk, closed output, a link, a folder, its own JSON as the quote, and misused
  options. Ten runs on one input gave the same text.
- **The library:** a `Draft` written as JSON, and features and agreements written as CSV, read back the
  same. Finalizing twice changes nothing.
- **README.md's limits:** the greatest rates and sizes are priced. 3.3 million features with 10 million
  bags take 23 s and 8 GB. A million of each, against 1,000 items and 1,000 materials, take 62 s. Both
  are far beyond a real dig.

### Bug 2: a control character in a number lets a record be charged twice
**Input.** The demo, with F201 recorded again and an invisible U+001F after its number:

    printf 'F201\037,ditch,31.5,1.3,0.6,enclosure\n' | cat demo/features.csv - > twice.csv
    tmp/main demo/quote.json twice.csv demo/finds.csv --agreed demo/agreed.csv --final

**Right answer.** It's refused with exit code 1, as "feature F201 is recorded twice". NOTES.md says that
numbers are compared without regard to invisible characters. It is refused with a zero-width space there.

**What it did.** It exited with 0 and printed a final account of 13,380.20, which is 1,260.00 too much.
D1 is 80.5 m, not 49 m, and nothing in that text shows the character. U+0000, U+0007, U+001A, U+007F and
U+009D do the same. Repeating the bag B3 with U+001F adds 858.64. In a kind, such a character takes the
feature out of its item, though the account then shows it.

This should be rare, since it takes both a repeated row and a stray character, as from pasted text.

### For the owner to decide
Each of these gives exit code 0. Unless it says otherwise, it starts from the demo's final account of
12,120.20. The numbers go on from the list above.

6. **A comma in a number shifts the cells, if the row also leaves off its empty last cell.** Under the
   headings `agreement,work,covers,unit,price,notes`, the row `A1,excavation,F402,sum,3,200` bills the
   well at 3.00, in a final account. Likewise `F202,ditch,17,5,1.1,0.55` is a ditch of 17 x 5 x 1.1 m.
7. **A row of totals is charged as a bag,** if it names a material. Adding `Total,,pottery,1500,24.9` to
   demo/finds.csv doubles the pottery, and gives 14,048.40.
8. **A name that's given to just one depth of item can bill the others at a derived rate.** Give only P1
   `"also": ["pits"]`, and make F111 1 x 1 x 1 m. As `pit` it's under P2. As `pits` it's derived from P1
   at 150.00, P2 becomes an underrun, and the account is 12,030.20. README.md names this gap, but unlike
   in the ticket's case 4, nothing is left unpriced to stop `--final`.
9. **A ditch that's wider than it's long is accepted.** Swapping F201's length and width measures it as
   1.3 m, and gives 10,912.20.
10. **A derived rate is rounded before it's multiplied,** as NOTES.md says, which tells on cheap work over
    a large area. With topsoil at 0.25 of labor for each m2 and 0.3 m3, 20,000 m2 of subsoil that's
    0.15 m deep is billed at 0.13, for 2,600.00. At 0.125 it would be 2,500.00.
11. **The library will finalize a saved account that doesn't add up.** Change A1's 3200.00 to 1200.00 in
    the account's JSON, decode it and call `finalize`. The line says 1,200.00, and the total is still
    12,120.20. The command never reads an account.
12. **Turkish capitals don't match.** `SERAMİK` isn't `seramik`, so those bags are left unpriced. That
    shows in the account, and `also` can name both.
