# Stream Gauging Notes Checker

This page is for a hydrographer who has just waded a river, and wants to know whether she can take her waders off. She pastes in the distance along the tape, the depth and the velocity at each place where she measured. The page works out the discharge, which is how much water the river carries each second. It marks the lines that look wrong in amber or red, and says where to measure again before she leaves.

It runs in the browser with no server, and the notes never leave the browser. It's written in Stet, whose pages are experimental, and has only been tried in Chromium.

## Check a crossing

Run `stet run --watch` in this folder, which needs Node 22.15 or later, and open http://127.0.0.1:8080. The page opens on a sample crossing. Paste these notes over it:

```
Mill Brook
0   0      0
1   0.45   0.40
2   0.50   0.42
3   0.52   0.41
4   0.055  0.40
5   0.53   0.41
6   0.54   0.40
8   0.54   0.40
9   0.52   0.40
10  0.50   0.39
11  0.48   0.38
12  0.44   0.35
13  0      0
```

Each line after the title is one reading: a distance and a depth in metres, and a velocity in metres a second. A reading stands for the strip of river around it, and the bar beside its line shows that strip's share of the discharge.

The page says **Keep your waders on**, gives a discharge of 2.230 m³/s, and marks three lines:

- Line 6 is red, for "Slipped decimal?". Its depth is far from its neighbours', and the page asks whether it was 0.55 m.
- Line 8 is amber, for "Too much flow". There's no reading at 7 m, so too much of the river rests on this one.
- Line 9 is amber, for "Too much flow" too. For both, the advice is to measure at 7.00 m.

Make two changes in the notes:

1. Change `0.055` to `0.55`.
2. Add `7 0.55 0.40 extra` as a new last line. The word `extra` says that you took this reading afterward, so it may be out of order.

The page now says **Waders off**, with a discharge of 2.432 m³/s. **Copy result** copies the figures for your report.

## What you can rely on

Some rules are proved, which means that they hold for any notes. The strips add up to exactly the discharge that's shown, and an eddy subtracts. Checking never alters your text. A line that's found unreadable is marked, and the total is then labelled incomplete. An overloaded strip is always marked, and so is a tape that runs backward, apart from its `extra` lines. It's never **Waders off** while any line has a mark.

Other things are only tested, on examples and on generated notes. Those include turning your text into numbers, spotting slipped decimals and other odd readings, and all the wording and drawing. A mistake that leaves a plausible number gets past the page.

That's all you need to start. Below are [the rules](#the-rules), [their limits](#limits), [the detail of the proofs](#whats-proved-and-whats-tested) and [a guide to the code](#the-code).

## The rules

### Using the page

Paste your notes over the sample, or press **New crossing**. Choose **Metres** or **Feet**, which converts nothing. Clicking a warning, or a strip in the cross-section, takes you to its line.

The notes are still there after a reload. Once it's been opened over HTTPS, the page opens without a signal.

A doubtful line is counted as it's written, and the total says so. An unreadable line is left out, and its neighbours' strips widen over the gap.

### Plain lines

A plain line has a distance, a depth and a velocity, and then any remark.

| Line | What it shows |
|-|-|
| `0.6 0 0 LEW` | A dry reading at the water's edge, with a remark |
| `7.8,0.31,-0.08` | Upstream flow is negative |
| `4,8; 0,9; 0,62/0,48` | Decimal commas, and two velocities to average |
| `5.2 0.7 0.6 / 0.4` | Spaces around the slash make no difference |

- Numbers are read to three decimals. A negative depth, or a number of 10,000 or more, makes a line unreadable. So does an empty cell for the depth or the velocity, between two commas, semicolons or bars.
- A comma that's tight between a whole number and something else, as in `6 0,8 1,??` or `0 0 0,LEW`, is taken for a spoiled decimal. It's a separator if the reading has a decimal point before it, or starts as `6,1,0` does.
- A slash after the first velocity needs just one number after it. `0.6 /`, `0.6 / O.4` and `0.6 / 0.5 / 0.4` are unreadable.

### Remarks, `checked` and `extra`

A number straight after the velocity is either averaged in or makes its line unreadable, unless it's a time of day.

- Apart from the second of a pair, a number with only spaces and punctuation before it is a fourth number, so `0.6 & 0.4`, `0.6 - 0.4` and `0.6/0.4 0.3` are unreadable. A first word such as `O.4` or `2nd` is taken for one too, and so is one letter with a comma and a digit after it, as in `O,4`. But `stage:0.42` and `LEW,10:42` are remarks.
- A time of day written with a colon, such as `10:42`, and a remark whose first word has letters and no digits aren't counted, even with a dash before them. Nor are numbers later in a remark. So `0.5 - rock 2 m upstream` is 0.5, and `0.6 and 0.4` is 0.6.
- Three numbers in a row in a remark make the line unreadable, since a line break may have been lost, as in `6 0.8 0.5 rock 7 0.8 0.9`. They're written and separated as a reading's may be, and may come straight after a break such as U+2028, which a text box doesn't treat as one.

Two keywords count at the start of a remark. In a sheet, they also count after the number in any used cell.

- `extra`, as in `4.5 0.75 0.88 extra`, says that a reading was taken afterward, so it may be out of order.
- `checked`, as in `3.0 0.05 0.5 checked`, says that you vouch for an odd reading. It doesn't settle an overloaded strip, a distance that's out of order, an `extra` reading at a pier's face, a reading that adds nothing, or "No water's edge".

### `#` and a spreadsheet's errors

A `#` at the start of a line drops the line, as in `# stage 0.42`. Anywhere else it hides the rest of a plain line, or just the rest of its cell in a sheet. What's hidden isn't read for numbers or keywords, though it's still searched for units above the first reading.

A spreadsheet's error never drops a line. That's `#REF!`, `#VALUE!`, `#DIV/0!`, `#N/A`, `#NUM!`, `#NAME?` or `#NULL!`.

- A row is unreadable if it has one for its distance, its depth or any velocity, and so is a plain line that starts with one.
- It's an empty cell as the velocity of a dry or otherwise blank row, and in any other column.
- Later in a plain line, or after a number in a cell, it hides the rest as any `#` does.
- To drop a line that starts with one, give it a `#` of its own, as in `# #REF!`.

### Lines above the first reading

Unless it's blank or dropped, a line above the first reading is taken in the first of these ways that fits.

1. **It's the header** of a field sheet, if it's the first line whose cells name both a distance and a depth.
2. **It's unreadable if it names a unit that isn't the page's own,** as `Tape cm;Depth;V` does. That goes for lines below a header too, unless the header is itself unreadable.
   - The units are `m`, `cm`, `mm` and `ft`, alone or with `/s`, in capitals or not. The page's own are `m` and `m/s`, or `ft` and `ft/s`.
   - One counts if only spaces, separators, quotes or brackets touch it, and the word before it isn't a number. So `Stage 42 cm` and `Ft. Collins` are headings.
   - The advice is to put it in brackets after its column's name, in a header of one line. It offers the other units if the header and all these lines would agree with them. It offers `#` only for a title, on a line that would otherwise be a heading, and so never below a header.
3. **It's a row,** if it's below a header.
4. **It's unreadable if it could be a spoiled reading,** or starts with a spreadsheet's error.
   - It could be a reading if its first word has a digit in it, or is LEW, REW, LWE, RWE, LB or RB.
   - It could also be one if it has two numbers in a row, or three or more that make up at least a third of its words. A letter O counts as a zero here, so `? 0.4 0.3O` is unreadable.
   - And it could be one if it has more measurements than words, like `? ? 0.3` or `edge 0.6m 0m`. A measurement may be smudged or have a unit, but a time or a date such as `8/1/2027` isn't one. Edge labels and units aren't counted as words. Here `fps` is a unit, and `mm/s` isn't.
5. **It's a heading,** such as `Alder Creek ford`, and is dimmed.

### Field sheets

A sheet is read by the names of its columns. The page shows how it took each one, and names those that it didn't use.

```
No;Tape;Depth (cm);V0.2;V0.6;V0.8;Remarks
1;0,6;0;;;;LEW
2;1,0;14;;0,09;;
3;1,4;80;0,62;;0,48;"rock; weed"
```

**The header's** separator is the tab if it has one, else the semicolon, else the comma. Names come in any order, and ignore case and spaces. Other columns aren't used.

| Column | Names | Units, in round or square brackets |
|-|-|-|
| Distance | `Tape`, `Distance`, `Dist` or `Chainage`, or else `Station` | `m`, `cm` or `ft` |
| Depth | `Depth` | `m`, `cm` or `ft` |
| Velocities | `V0.2`, `V0.6` and `V0.8`, also with decimal commas. `Velocity`, `Vel`, `V` and `Speed` mean `V0.6` | `m/s`, `cm/s` or `ft/s` |
| Remark | `Remarks`, `Notes` or `Comments`, or else the cell after the header's last name | |

Centimetres become metres, to three decimals, and a column with no unit is in the page's units. The header and all its rows are unreadable if it has no velocity column, two columns for one thing, an unclosed quote, or a used number column whose unit is unknown or disagrees with the choice of Metres or Feet. So they are if `Station` would be the distance and has no unit, while a named column isn't used, since it may only number the verticals. The advice is then to name the distance's column `Tape`.

**Rows** are the lines below it, cut at every separator, so an empty cell keeps its place.

- Spaces around a cell don't matter, and decimal commas work. A cell in double quotes may hold the separator, and `""` for a quote. A quote later in a cell, as in `rock 6" high`, is only a quote.
- A lone `-` is empty, as are cells missing from the end. A row of empty cells is blank. If an empty cell is at fault, it's coloured, and clicking its warning puts the caret there.
- The velocity is V0.6 alone, which may be a pair with a slash; or the mean of V0.2 and V0.8; or (V0.2 + 2 × V0.6 + V0.8) / 4. It's rounded to three decimals, halves away from zero. A row of depth zero needs none.
- Any other mix of velocities makes a row unreadable, even a dry one. So does a missing or spoiled distance or depth, a spoiled velocity, an unclosed quote, or a filled cell beyond both the header and the remark. Any word but a keyword spoils a number's cell.
- A remark has the same rules as on a plain line, so it can't start with a number.
- A line without the separator is read as a plain line, in the page's units, if it says `extra` after its numbers. Otherwise it's unreadable.

When tabs separate the cells, each name stands over its own column. All the columns widen to fit the longest cell that has another after it.

### The figures

- The discharge is by the mid-section method, with the readings in the tape's order, which may count up or down. No flow is assumed beyond the first and last readings.
- Shares are of the net discharge, so an eddy's is negative. If the discharge is zero, there are none.
- The crossing's width is that of the water. It leaves out each gap between neighbouring readings that both have depth zero, as on a bank, a bar or a pier. The strips' own widths include those gaps.

### The marks

The thresholds are the page's own, and its **Thresholds** tab lists them.

- A strip is amber over 10% of the discharge, and red over 15%.
- A slipped decimal is suspected at four times the neighbours and over one and a half times the crossing's median, or at a quarter of them and under half the median. Two readings in a row can slip together, but a pair by a bank isn't blamed if its one neighbour is only a quarter of the next reading.
- Two or three velocities on a line are amber when the largest is at least four times the smallest, ignoring signs, unless all are zero. `checked` settles that, as for a weedy bed.

### Readings at one distance

Readings share a distance at a wall, a sheer bank or a pier, or when one is repeated. At a wall, the edge is a dry line at the same distance. That's marked as a repeat until the second of the two lines is `checked`.

- **They aren't averaged.** The first gets the strip on one side, and the last gets the other. A reading with flow between them adds nothing, and is red until one of the lines is dropped.
- **They stay in the order that they're written in,** except that at either end of the tape a dry or still one goes outside, so the one with flow keeps the strip. Anywhere else, if one has flow and another has none, any that says `extra` is red until it's put in its place.
- **Their shown shares are added together,** and the sum has the same limits as one strip. Each line there that has flow is marked once, in the worse of its own colour and the sum's. For the places to measure, their strips count as one, leaving out a dry or still side, so nobody is sent onto a pier, even if the wet side has no room.
- **If both gaps beside the distance are under 0.02,** the sum isn't used, and a repeat settles an overloaded strip once each half is within the limit.

### Copying the result

**Copy result** copies the crossing as it stands, in the chosen units, with tabs between the cells for a spreadsheet. It changes nothing, and is disabled when there are no readings. The page then says "Copied", or that the browser refused, until the notes or units change. The copy of the finished example starts like this:

```
Mill Brook
Waders off
Discharge      2.43   m³/s
Width          13.00  m
Area           6.12   m²
Mean velocity  0.397  m/s
Tape           Width  Depth  Velocity  Flow
0.00           0.50   0.00   0.00      0.00
1.00           1.00   0.45   0.40      0.18
```

- The first line is the first heading as written, if there is one. The width, area and mean velocity are as on the page, if it shows them. The strips follow, smallest distance first.
- The discharge has three significant figures. From 100 up it's in whole units, and it never has more decimals than the page shows.
- It's rounded once, from the exact sum, so 5.6046 is 5.605 on the page and 5.60 in the copy. Halves go up, as on the page, which for a negative discharge is toward zero.
- The flows have as many decimals as the copied discharge, and add up to it exactly. So, as on the page, a last digit may be rounded the other way. The other columns are as under **Arithmetic**.
- A figure's minus sign is a hyphen.
- **An incomplete total is labelled in the copy too,** by a fourth cell on the `Discharge` line, such as `Incomplete: 1 line unreadable`. No other line moves. A doubtful line shows only in the verdict.

## Limits

### Mistakes that get past

A mistake that leaves a plausible number gets past the page. So can these.

**In a reading:**

- A small depth or velocity beside a bank, or where the current turns, isn't taken for a slip, since that would mark real shallows.
- Three slipped depths in a row get no mark. Nor does a stray minus by a bank or in one of several velocities, two zeros from a fouled meter, or a dry reading in mid-river.
- Still water counts as an edge, however deep, so notes that are cut short at `12 0.8 0` pass.
- A comma for thousands is a decimal comma, so `1,015` is 1.015.
- Without a header, two tabs count as one, since people line up columns with them. So a spreadsheet's row with no depth and two velocities is misread. An empty first cell is passed over too.
- **Sample** switches to Metres, and notes in feet that are pasted over it are counted in metres.

**In a remark:**

- A remark that starts with a keyword counts as that keyword, so that `extra reading` and `checked by Ana` work. `6.4 0.34 0.15 extra weed on the rod` therefore hides a backward distance.
- A word after the velocity changes nothing, so `0.25 upstream` is added, and `0.5 ft/s` is in the page's units.
- A lost line break is missed if it joins the next distance to a word, as in `6 0.8 0.5 big rock7 0.8 0.9`.

**Above the first reading:**

- A heading with a number in it needs no `#`, so `edge 0.6`, `x x 0.3` and `left edge 0.6m 0m` pass for headings, as `stage 0.42` does.
- A header that isn't recognized is only a heading, so its order is ignored. Rows under `tape velocity depth` give the wrong area.

**In a sheet:**

- A misspelled velocity column, such as `V0.2 m/s` without brackets, isn't used. If V0.6 is there, rows are counted from that alone, and only the list of unused columns says so.
- `#` drops a whole line even if it's meant for the first cell. So a header can't start with a column called `#`, and a row is dropped if it starts with a remark that does.
- Unused columns can swallow a stray separator or a lost line break.

**At one distance:**

- Only readings at exactly the same distance are added together, so a copy at 6.001 counts as a new place.
- `checked` settles every doubt that it can on its line, so at a pier's face it also hides a slipped depth.
- A pier's faces that are written the wrong way round lay flow over the pier.

### Rules that can go wrong

The page can also mark a good line. Of the first two readings from a bank either could be the slip, so both depths in `0 .46 .03 .3` are marked.

A repeat can't settle every overloaded strip. If both gaps beside a distance are under 0.02 and it carries over about 20%, both halves stay marked. The advice still says to repeat it, though a third reading there adds nothing, and is red.

These rules go wrong in their own ways:

| Rule | Still misses | Refuses needlessly |
|-|-|-|
| Units above the readings | Other spellings, such as `feet`, `fps` or `ft/sec`. A unit that other punctuation touches, as in `Tape/cm` or `in cm.`, or that follows a number, as in `V 0.6 (cm/s)`. One on a dropped line, in a reading's remark, or in a header but outside a used column's brackets | `Ft Collins`, `Observer: MM` and `Mill Brook # stage in cm`. With Feet, `stage:0.42 m` and `I'm` |
| `Station` | Verticals' numbers under `Station (m)`, or if the distances' column is missing or has no name | Real distances beside any unused name, as in `No;Station;Depth;V` |
| A spreadsheet's errors | Any other, such as `#SPILL!`, `#WERT!` or `####`. It drops a line that it starts, and elsewhere is an empty cell | A comment that starts with one, such as `#N/A today` |
| The water's width | The dry part of a gap with one wet end, as when a pin is noted but the water's edge isn't | |
| A letter before a comma | `Ol,4` and `O,O4`, which are remarks | A remark of one letter before a time, as in `0,0,0,L,10:42` |

### The display and the copy

A tabbed sheet of seven short columns fits a window 1280 wide. A wider one scrolls sideways, as any does on a phone, and clicking a warning doesn't scroll across to its cell. A text box spaces its tab stops alike, so one long name or cell widens every column, unless it's a row's last. A tab inside a quoted cell still pushes the rest of its line along. Advice gives its figures in the page's units, even for a column in centimetres. A narrow printed page can cut off a tabbed sheet's remarks. With forced colours, as in a high-contrast theme, the bars and the marks on numbers go, though the icons, tags and advice stay.

The first heading may not be the river's name, as with a CSV file's `sep=;`. It's copied as written, so a spreadsheet splits it at any tab, and may take one that starts with `=` or `"` for a formula or a quoted cell. Copied figures always have a decimal point, even if the notes have commas. Equal strips can be copied with unequal flows, so that they add up.

## What's proved and what's tested

What's proved holds for any notes. What's only tested has been tried on examples and on generated notes. Three gaps apply to every rule:

- **Reading the text is only tested.** That's cutting a line into words or cells, recognizing numbers, minus signs, units, column names, a spreadsheet's errors, `checked` and `extra`, averaging a plain line's two velocities, and telling a good reading from an unreadable line. The proofs start from what was read.
- **Showing the answer is only tested.** That's printing the figures, wording the verdict and the advice, and drawing the marks, bars and cross-section.
- **The proofs don't rule out a crash.** Some overflows and indexes are checked as the page runs, and tests try the largest numbers and mistyped text. No rule below holds only because of such a check.

### Of the figures

| Rule | Proved | Only tested |
|-|-|-|
| The strips add up | The rounded flows add up to exactly the rounded discharge. Each flow is width times depth times velocity, off by less than one in its last digit. The discharge is the exact sum, rounded to the nearest, with halves going up. | How many decimals to show, and the crossing's area and mean velocity |
| The width is the water's | When the crossing has a width, it's the tape from the first reading to the last, less each gap between two neighbours of depth zero. | |
| The strips cover the tape | Each counted line has one strip, and the strips leave no gap or overlap. If a dry or still reading shares an end of the tape with one that has flow, it goes outside. | That other readings at one distance keep their order |
| An eddy subtracts | An upstream strip subtracts all that it carries. Its flow is never positive, and a downstream one's is never negative. | |
| A share is its strip's | Each share is less than 0.1% from its strip's exact part of the discharge, and they add up to 100.0%. If the discharge rounds to zero, there are no shares. | |
| A report has three figures | The rules above still hold after rounding for a report. The discharge gets three significant figures, or whole units from 100 up, but never more decimals than the page shows. It's labelled "Incomplete" just when the page's is. | That the copied text has those figures and that label, and is of the notes and units at the press |

### Of the notes

| Rule | Proved | Only tested |
|-|-|-|
| Your text is never altered | Checking and colouring keep every line, in order and as written, apart from an opening byte order mark. Only typing, pasting, **Sample** and **New crossing** write to the notes, and those two buttons go through the check on discarding first. | That the check asks you, that a paste outside the box never replaces your notes, and that what you type or paste is kept and saved unchanged. As in any text box, line endings become `\n` |
| Copying changes nothing | The button never sets the notes or the units. | That the figures and marks stay as they were, and when it says "Copied" or that the browser refused |
| An unreadable line shows | Each unreadable line is marked, and the total is labelled incomplete just when there is one. | That a number straight after the velocity, or a reading inside a remark, is never lost without a mark |
| No line goes missing | A line that starts with a digit is counted or unreadable, unless it's a sheet's header. So is any other line, unless it's blank, dropped with `#`, or a heading. | Which of those other lines are blank or dropped |
| Only a title is a heading | A heading has no reading above it, and couldn't be a spoiled reading by the rule under **Lines above the first reading**. Any such line without a slash is a heading, unless it's a header, is below one, names a unit that isn't the page's, or starts with a spreadsheet's error. | That a title with a slash is accepted |
| No unit is ignored | A line above the first reading is unreadable if a unit is found in it that isn't the page's own, unless it's the header or a `#` comment. The check changes no other line. Its advice only offers `#` for what would have been a heading. | Finding the units in a line, and when the other units are offered |
| An error loses no reading | Unless it's dropped, a row with a spreadsheet's error for its distance or depth is unreadable, and so is a plain line that starts with one. A row with one for a velocity is only counted if it's dry. | Finding the errors, that one doesn't drop its own line, and that one in any other column doesn't matter |
| A row is read by its columns | A counted row takes its distance and depth from their own columns. Its velocity follows the rule under **Field sheets**, and leaves out no filled cell of a recognized velocity column. It has no unclosed quote, and no filled cell beyond the columns. A line without the separator is only counted if it's a plain `extra` reading. | Converting centimetres, the rules for remarks, and that a sheet gives the same discharge, shares and marks as its plain lines |
| A bad header stops its rows | No row is counted if the header has two columns for one thing, a used unit that's unknown or disagrees with the page's, or a `Station` with no unit for its distance while a named column is unused. | The header's other faults |
| Plain notes are read as plain lines | Notes without a header, and the lines above one, are read as plain lines, and then checked for units. The header is the first line that could be one, and has no reading above it. | Which lines could be one |

### Of the warnings

| Rule | Proved | Only tested |
|-|-|-|
| A backward distance is marked | Leaving out `extra` lines, a tape that only counts up, or only down, gets no mark for its order. Any other tape gets one, even if it's `checked`, and the waders stay on. The fewest lines are blamed that leave the rest in order. | Which of two equally likely lines is blamed, and whether it "runs backward" or "jumps ahead" |
| An overloaded strip is marked | A strip is marked when its share is over 10.0%, upstream or down, and in red over 15.0%. The same goes for the readings with flow at one distance, added together, if there's a gap of 0.02 or more beside it. No other strip is marked for its flow. | That a line is marked only once, and the sum in the advice |
| It says where to measure | An overloaded strip or distance gets a place in a gap beside it, if it has one of 0.02 or more on a side with flow. Every place is beside a marked strip, and none is at a counted reading. The list has each place that a strip's advice names, just once, in order along the tape. | That a listed place is a round number, in whole hundredths, near the middle of its gap. Which side gets one, or whether both do |
| Nobody leaves too early | It's **Waders off** just when there are no marks and the discharge is positive. Each mark is given to its own line. | The checks for slipped decimals, velocities that differ, wide gaps, repeats, wading limits and odd currents, and which of them `checked` settles |

It's also proved that, whatever is `checked`, it's never **Waders off** while:

- the total is incomplete;
- a unit that isn't the page's own is found above the first reading, outside the header and the `#` comments;
- the header takes its distances from a `Station` with no unit, and leaves a named column unused;
- the outermost reading at either end has flow. Still water passes for an edge, however deep, so this doesn't prove that the notes reach the bank;
- a reading with flow has a strip of no width;
- an `extra` reading shares a distance in mid-river with another, and just one of the two has flow;
- a strip has 10.1% or more before rounding; or
- over 10.0% is shown at one distance that has a gap of 0.02 or more beside it.

The proofs about what the buttons do rely on Stet's experimental model of a page. Three things were tried by hand, and have no test: opening without a signal, a real browser's refusal to copy, which the tests fake, and an edit made before the browser has answered a copy.

## The code

```
stet run --watch    # serves the page as you edit it
stet release        # writes the site to site/dist
stet prove --thorough && stet test --thorough --scripts
```

It's all in site/src. Start at `review.of`, which takes the notes to a verdict and states the main claims.

| Job | Files |
|-|-|
| The shared types | readings and lines, for what's read; marks, for what can be wrong; units, with the one table of units; and limits, for the thresholds |
| Reading the notes | notes, whose `read` is how the page does it. That takes three steps: plain_lines reads each line by itself, sheet reads them again from a header down, and preamble looks for units above the readings |
| The parts of a plain line | words and numbers, and titles, which tells one from a spoiled reading |
| The parts of a sheet | cells, columns for the header, and rows |
| The parts of both | remarks, which has the keywords, and spreadsheet_errors |
| Arithmetic, in whole numbers throughout | strips, rounding and discharge |
| Checks | doubts, which gathers those of tape and soundings; overloads; and spots, for where to measure |
| Definitions that only claims use | hazards, for when it's never Waders off, and leading_digit |
| Layout and wording, as plain functions | margin, profile, wording, summary, and report for the copy |
| State | session, which starts from sample |
| Views, with their styles beside them | app, toolbar, readout, copying, notebook, section, checklist, reference, guide and working |

A rule in x.stet is tested in x.tests, whether the test calls it or goes through the page. A file with no tests of its own is tested through those that use it. helpers.tests has the crossings that tests start from, and the ways to read back a result. app.tests follows the example at the top of this README, so keep the two in step.

A spec function, a test's model or a test's list of errors or units may look like a copy of the code. It's what that code is checked against, so don't merge them.

The page uses Stet's look, icons, dialog, tabs and data_table. It leaves out four parts that might have fitted:

- code_view's `CodeField` has one kind of mark and no margin, and its Tab key indents the text. The notes need two colours and a bar for each line.
- panes: the page scrolls as a whole, and becomes one column on a phone.
- toasts: one goes away by itself, but "Copied" has to stay by its button until the notes change.
- tooltips: a warning has to be readable on a touch screen, so each is written out in the list.
