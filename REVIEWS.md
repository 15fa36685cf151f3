# Reviews

## 2027-01-07, at f6b9bfd
One bug was found: ditto marks can still drop a row from a register, with no warning.

### What was tried
- **Reading:** odd numbers, headings, line endings, encodings and JSON values; swapped, repeated, piped
  and cut-short files; all 256 patterns of dittos in four columns of two rows; and 4,000 random
  corruptions of the demo's four inputs. Nothing panicked.
- **Other names:** bad and shared `also` lists, and how they meet depths, derived rates, agreements and
  `--final`. 300 shuffled and renamed copies of the demo all settled at 12,120.20.
- **The library,** from another project: README.md's example, a `Draft` with `also`, `finalize`, and an
  account's round trip through JSON.
- **Size:** test/large.sh takes 2 s. 20,000 unlisted features against 1,000 items and 20 groups take
  3 s, and 5,000 against 1,000 items and 500 groups take 15 s, which is far beyond a real quote.

### Bug 1: three dittos in a row lose a record, even from a final account
**Input.** The demo's quote, a register of finds with just its headings, `--final --records`, and:

    feature,kind,length,width,depth,area,dug by,date
    F1,ditch,10,1,0.6,A,JS,4 Jan
    F2,ditch,10,1,0.6,",","
    F3,ditch,25,1,0.6,",","

**Right answer.** It's refused with exit code 1. NOTES.md says that a register is refused if dittos
join two lines that are full rows, with numbers in the same column, and these are. It is refused when
only the date is a ditto. With the dittos written out, D1 is 45 m, within the band, at 2,250.00, and
the total is 3,152.00.

**What it did.** It exited with 0 and printed a final account of 2,102.00, which is 1,050.00 short. D1
is an underrun of 20 m, measured from F1 and F2. F3 is in no line, against rule 4 and SPEC.md.

The other two registers lose rows in the same way:
- **Finds.** With the demo's quote and no features, B3 is charged for 640 pieces and 11.48 kg, but is
  listed as B2, and B2's own 385 pieces and 6.2 kg are lost. The final account is 2,472.86, and with
  the dittos written out it's 2,944.94.

      bag,site,area,feature,material,pieces,kg
      B1,ML27,A,F101,pottery,210,3.15
      B2,",",",pottery,385,6.2
      B3,",",",pottery,640,11.48

- **Agreements.** With the demo's three inputs, A6 is lost and F112 stays derived, at 518.40. The final
  account is 12,120.20, and with the dittos written out it's 12,501.80.

      agreement,work,covers,unit,price,kg_per_box,for us,for client,date
      A1,excavation,F402,sum,3200,,JS,PK,4 Jan
      A2,excavation,grave,each,450,,JS,PK,4 Jan
      A3,cleaning,leather,each,35,,JS,PK,4 Jan
      A4,reporting,leather,sum,180,,JS,PK,4 Jan
      A5,storage,leather,box,120,0.25,",","
      A6,excavation,F112,sum,900,,",","

Of the 256 patterns, 16 lose the second row, such as `x,x,",x` above `x,",","`. Each has three dittos
in at least one of the rows.

Two full rows are also lost to a stray quote in the headings, which is less likely. This exits with 0,
and measures D1 from F3 alone:

    feature,kind,length,width,depth,"notes
    F1,ditch,10,1,0.6,
    F2,ditch,10,1,0.6,nail 6"
    F3,ditch,25,1,0.6,

### For the owner to decide
NOTES.md allows these or leaves them open, but each can give a wrong bill with exit code 0.

1. **A stray quote loses a row if either line has a comma too many or too few.** NOTES.md only promises
   to catch full rows. Under the headings `feature,kind,length,width,depth,notes`, the line
   `F1,ditch,10,1,0.6,"ash, bone` and then `F2,ditch,25,1,0.6,nail 6"` give 10 m of ditch, and no F2.
2. **A second `--agreed` silently replaces the first.** Put a file with `A6,excavation,F112,sum,900`
   before demo/agreed.csv. The final account is 12,120.20, not 12,501.80, with no sign of A6.
3. **A rate that finds no work doesn't stop a final account.** Add `A6,excavation,F112,each,900,` to
   demo/agreed.csv, with `each` for `sum`. F112 is billed at its derived 518.40, and the only sign is a
   line of 0.00. Other names make this easier to do: if P1 and P2 both have `"also": ["pits"]` and F112
   is recorded as `pits`, a rate for `pit` misses it in the same way.
4. **A register that's cut short in its last number is accepted.** demo/finds.csv, cut after the first
   digit of B3's 11.48, gives 6,550.30. The missing line break at its end is the only clue.
5. **A number that's spelled two ways is charged twice.** Recording F201 again as `F 201` takes D1 from
   49 m to 80.5 m.

The owner has already ruled on these, and they work as NOTES.md says:
- An empty site costs 1,302.00 under the demo's quote.
- With no `m3_up_to`, a pit of 20 x 20 x 0.5 m adds 60.00.
- If D1 has no labor, the gully F203 is derived at 0.00, and goes into a final account.
- One more bag of tile, of 1 piece and 5 kg, leaves all of the tile unpriced, and takes 168.00 off.
