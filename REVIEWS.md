# Reviews

The owner has decided on the gaps below. Those on units above the readings, `Station`, a spreadsheet's errors and the width were mended, and the rest stay as built. README.md has today's rules and limits.

## 2027-01-08, of 049b51c

**No bug found.** All of this was tried on the built page, in Chromium.

- **Figures:** 1,200 drawn crossings, as plain lines and as sheets, against exact fractions. That covered the discharge, flows, shares, number of overload marks and the copy, with a third of them also reversed.
- **Reading:** 2,500 mistyped notes and sheets, with no panic and no altered text. About 100 cases by hand, including remarks that look like readings, notes pasted twice or cut short, and the copy pasted back in.
- **Keeping the notes:** undo and redo, a reload, two tabs, a frozen tab, a killed browser, full storage, no signal, and composing text as a phone's keyboard does.
- **The rest:** a slow and a refused copy, windows 1280 and 390 wide, and the largest numbers. Notes of 5,000 lines load in under 5 seconds. The copy wasn't pasted into a real spreadsheet.

### For the owner to decide

Each of these follows the rules as they're written, but could hurt. Unless it says otherwise, each starts from the plain crossing (`0 0 0`, `1 0.8 0.5` to `14 0.8 0.5`, `15 0 0`, which gives 5.600), and **the page says Waders off**.

Not under Limits in README.md, worst first:

1. **`Station` is used when the distance's name isn't recognized.** Under `Station;Dist.;Depth;Vel`, or with `Distance from bank (m)`, number the verticals 1 to 16 and space them 0.5 m apart. It gives 5.600 for a river of 2.800. Only the key to the columns shows why. Should that be a warning?
2. **A header that isn't recognized is only a heading,** so its units and order are ignored. `Tape cm;Depth;V`, with distances of 0 to 1500, gives 560.00. Under `Tape (ft);Water depth (ft);V (ft/s)`, feet are counted as metres. Rows written under `tape velocity depth` are copied with an area of 7.00, not 11.20.
3. **Still water counts as an edge, however deep.** Notes that are cut short at `12 0.8 0` give 4.400, with no "No water's edge".
4. **A spreadsheet's error is taken for a `#` remark.** In a crossing of 20 wet rows, a tabbed row of `#REF!`, 0.8 and 0.7 in place of the one at 6 is dropped. It gives 8.000, not 8.160, and isn't labelled incomplete. `#VALUE!` under both V0.2 and V0.8 counts as two empty cells.
5. **`checked` settles every doubt that it can on its line.** A pier's face needs it for the repeated distance, and then `7 0.08 0.5 checked` hides a slipped depth: 5.020, not 5.200.
6. **Some slips get no mark.** Depths of 0.08 at 6, 7 and 8 give 4.520. A stray minus in one of several velocities passes too: `6 0.8 0.6/-0.2` gives 5.360.
7. **The width includes dry land.** Add `-5 0 0` and `160 0 0` at the ends, and the page and the copy give a width of 165.00.
8. **Equal strips can be copied with unequal flows,** so that they add up. Fourteen strips of 7.5 (depth 3 and velocity 2.5, too deep for Waders off in metres) are seven 8s and then seven 7s.

Already under Limits, and seen again:

- With `V0.2 m/s` and `V0.8 m/s` misspelled beside `V0.6`, rows of 0.9, 0.5 and 0.7 give 5.600, not 7.280.
- `6 0.8 1.0` and `6.001 0.8 1.0` put 13% of the flow at what's really one place.
- `13 0.8 0.3 big rock14 0.8 0.6` loses a reading: 5.160, not 5.520.
- `12.4 0.8 0.5 extra weed on the rod`, for the line at 14, hides a backward distance: 5.400. `6 0.08 0.5 checked by Ana` hides a slip, and so does `1 0.08 0.5` by the bank: 5.240 each.
- Without a header, a 6, two tabs, 0.6, a tab and 0.4 is read with a depth of 0.6: 5.440.
- A heading such as `== Mill Brook ==` or `"Mill Brook` is copied as it is, which a spreadsheet may misread.
- These two don't say Waders off: a repeat with no room that stays overloaded is still told to "repeat it", and `left edge 0m 0m` passes for a heading, so the total isn't labelled incomplete.

## 2027-01-08, of cf2a20c

**No bug found.** This looked where the review above didn't, again on the built page in Chromium.

- **Following the advice:** 300 drawn rivers, adding each suggested place as an `extra` line until none was left. That took four rounds at most. 293 ended at Waders off, and 7 with only a "Wide gap". Every place was new and near mid-gap, and the bars, strips, pins and ticks were where the figures put them. Moving the `extra` lines into place kept the discharge and the verdict.
- **Slips:** 876 tenfold slips in those rivers. 47 got no mark, 41 of them next to a bank, and the worst moved the discharge by 7%.
- **Controls:** the Arithmetic table, sorted, edited under, and scrolled through 2,000 rows. Clicking warnings in notes with emoji, Hebrew and quoted cells, and clicking a strip. Double presses, Enter and Escape on the discard question, and text dropped on the sample.
- **Keeping the notes:** Back after an edit in another tab, control characters, a damaged saved copy (it opens on the sample), a server that hangs or fails, a subfolder, and copying over plain HTTP.
- **The rest:** about 65 odd notes and sheets by hand, windows 320 to 1920 wide, three zooms, print styles, forced colours, a line of 100,000 characters, and 1,000 empty columns. No other browser, real phone or spreadsheet was tried.

### For the owner to decide

These are in addition to those above, and also follow the written rules. In 1 to 7, which start from the plain crossing unless they say otherwise, **the page says Waders off**. Worst first:

1. **Units on a second line are lost.** With `(cm)`, `(m)` and `(m/s)` in a row under `Tape`, `Depth` and `V`, and distances of 0 to 1500, the advice is to start that row with `#`. Doing so gives 560.00 for 5.600. If each name and its unit share a quoted cell of two lines, it gives 560.00 with no mark at all.
2. **A word after the velocity doesn't change it.** `0.25 upstream` at 13 and 14 is added: 5.200, not 4.400. `0.5 ft/s` on every line is counted as 0.5 m/s.
3. **Unused columns can hide a stray separator.** Under `Tape,Depth,V,Time`, the row `1,0.8,0,5,10:42` has a velocity of 0: 5.200, not 5.600, though it's unreadable as a plain line. Under `Tape;Depth;V;Remarks;;;`, with 20 wet rows, the lost line break in `6;0.8;0.5;;7;0.8;0.7` loses a reading: 8.000, not 8.160. Neither total is labelled incomplete.
4. **A pier's faces can be written the wrong way round.** With 30 wet lines, put `7 0 0`, `7 0.8 0.5 checked`, `10 0.8 0.5` and `10 0 0 checked` in place of those from 7 to 10. The flow is laid over the pier: 11.60, not 10.80. The advice on a repeated distance doesn't say that order matters.
5. **Sample switches to Metres.** Choose Feet, press Sample, and paste notes in feet over it. The result is in m³/s.
6. **More slips get no mark.** A stray minus by the bank, `1 0.8 -0.5`, gives 4.800, and so does a fouled meter that reads 0 at both 6 and 7. `6 0 0` in mid-river gives 5.200.
7. **A comma for thousands is a decimal comma.** Distances of `1,000` to `1,015` give 0.00560.
8. **The copy's title may not be the river's name.** It's `-----` or `sep=;` if that's the first line, and `"Mill Brook, ford",,` from a CSV file.
9. **Some views lose detail.** In print styles at 720 wide, a tabbed sheet of seven short columns has its remarks cut off. With forced colours, as in a high-contrast theme, the bars and the marks on numbers go, though the icons, tags and advice stay.
