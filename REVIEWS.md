# Reviews

The four bugs below have since been fixed, and a paste now says when it erases a name. The owner has
settled the other questions, and the page stays as it is on each.

## 2027-01-09, at 00c7b93

Two bugs, and neither breaks SPEC.md's three rules. All of this was seen in the built page, in
Chromium.

### What was tried

- About 2,000 generated forms, of both kinds, with wholes, ties, zeros, both switches and values up
  to 490 trillion. Their units, ranking, counts, warnings, notes and files agreed with a model in
  exact fractions, written from README.md. In 4,000 of their grids, nothing overlapped, and no
  word's box was more than a point outside the space.
- About 4,000 random edits, pastes, picks, Undos and Redos. Every few steps, the page was compared
  with itself after a reload, and it never differed or panicked.
- Real clipboard pastes, with quotes, headings, line breaks and 100,000 empty rows. Control
  characters in a name, which left the file valid XML. A 2,000-word headline, twelve huge figures
  and 1,000 symbols, each drawn or refused in under a second.
- Two tabs, a full list of earlier charts, full storage, a phone's width and an input method.
- Not judged: the widths of scripts that this machine may have no font for, other browsers, and the
  file in a layout program.

### Bugs

**1. The tip about more room can choose the worst of the charts that its depth would buy.**

- Input: press "New chart", and enter A 4810, B 4660, C 3800, D 450, E 370 and F 250. Use rows of
  houses with halves, a width of 152 mm, a depth of 60 mm and a smallest symbol of 6 mm. Press the
  tip's "Make it 64 mm deep".
- Right answer: the tip offers and chooses 1 = 250. "Everything that was tried" gives that the same
  64 mm, with a worst change of 11.2% and nothing that looks equal. SPEC.md has the page choose the
  unit that "distorts the figures least", and README.md's "shallowest chart" doesn't favor a worse
  one at the same depth.
- What it did: the tip said "1 = 1,000 would bring back 3 lost figures", and its button chose that
  chart, which the page itself then ranks third. It draws 250 at twice its size, and 450, 370 and
  250 alike. The next tip asks for 97 mm. Typing 64 mm by hand is better than taking the advice.
- How often: in 6 of 315 tips on random ordinary figures, the chosen chart wasn't the best at its
  new depth.

**2. A name from a spreadsheet cell that has a line break in it is garbled.**

- Input: in the first name, paste the two rows `"Health and⏎social care"⇥168⏎Schools⇥121⏎`, where ⏎
  is a line break and ⇥ a tab. That's how a spreadsheet copies a cell of two lines. Then type `*` at
  the end of that name.
- Right answer: the field reads "Health and social care", as the chart does at first, and then both
  gain a star. An edit shouldn't change another part of the name.
- What it did: the field read "Health andsocial care". After the star, the chart and the downloaded
  file had "Health andsocial care*", with no warning.
- Pasting that cell alone, as `"Health and⏎social care"⏎`, also goes wrong. The spreadsheet's
  quotation marks are kept, and are printed in the file.

### For the owner to decide

README.md allows each of these, or is silent, but they could hurt. The worst is first.

1. **Should a paste say when it erases a name?** Triple-click a line of a web page and copy it, and
   Chromium adds two line breaks. Paste that over "Northgate" in the first example, and "Old Town"
   below it is erased. There's no message, since that row keeps its value, and the file can be
   downloaded with "Figure 3" as a label.
2. **Should looking at the oldest earlier chart cost it its place?** With ten listed and a new one
   open, choose the tenth, press Undo and reload. The tenth is gone for good, with no warning.
3. **Should a pasted new list set the old chart aside?** It doesn't, and if it's as long as the old
   list there's no message either. After a reload the old figures are gone. The old headline and
   "Out of" stay on the new figures.
4. **Should "New chart" wait if storage is full?** With eight figures typed, it said that changes
   couldn't be saved, but it did save the empty form over them. After a reload the chart was gone.
5. **Should a tiny share be "Really 0.00%"?** For 0.004% out of 100, with "At least one square
   each", the table says that it's really 0.00% and that the rest is really 100.00%.
6. **Should the key be editable?** Shares of 0.41, 0.35 and 0.24 "voters" give "Each square = 1% of
   one of the voters". £30 and £50 "a week" give "Each symbol = £20 of a week". The page has no way
   to reword either.

"4.820" is still read as 4.82, and "0.41" next to "35%" as 0.41%, as the owner has already decided.

### What's called proved

In a scratch copy, `stet prove` still passed with all six of these slips: each value halved and
renamed as it's read, an unreadable "Out of" taken as 100, every filled paste refused, the note left
out of the drawing, every label's value printed as 0, and most units never tried. The tests weren't
run on that copy. README.md called one of these proved, the unreadable "Out of". It now says of
each that it's only tested.

## 2027-01-09, at b9321a3

A second look, where the review above didn't go. Two more bugs, and neither breaks SPEC.md's three
rules. The code hasn't changed since that review, so its bugs and questions still stand. All of this
was seen in the built page, in Chromium, driven by mouse, key and clipboard events.

### What was tried

- The keyboard's own undo and redo, mixed with pastes, removals, the Undo button and other charts.
- Going Back to the page after another tab had changed the chart, with the browser's page cache and
  without, a frozen tab, and a restart of the browser. None showed a stale chart or lost one.
- Blocked storage, where the page works and says that it can't save. Saved text that was cut short
  by hand, where it opens the first example with no message.
- Reordering by mouse and by keys, editing while a row is held, removing every row, double clicks,
  the sliders, the Grid list, sorting all three tables, and both Copy buttons. These held.
- Downloaded files, looked at as pictures: all eight symbols with their halves in ink and pale,
  twelve inks with a rest, stacked accents, flags, Hebrew and Arabic.
- Cells copied from a web table, dragged text, other line endings, and units typed with the figures.
- Dark mode, high contrast, and ten long titles in the menu on a phone held sideways.
- Not judged: other browsers, a screen reader, printing the page, and the file in a layout program.
  The counts and ranking were read in the code, but not checked against a model again.

### Bugs

**1. Ctrl+Z can turn a figure into a number that nobody entered.**

- Input: in "New homes by district", select Northgate's 3,150 and press Backspace. Paste the column
  `50⏎40⏎30⏎` at the first value. Press Ctrl+Z.
- Right answer: the paste is undone, or else nothing changes. An undo should only lead to something
  that the form once held.
- What it did: the paste stayed, and Northgate became 403,150, which is the new 40 joined to the
  deleted 3,150. That was charted, saved and put in the downloaded file.
- It reaches other charts too. Make a chart of Leeds 150 and York 50, and then a new one of Cats 70
  and Dogs 45. Select the 45 and press Backspace, choose "Leeds" from "Earlier charts", and press
  Ctrl+Z. York becomes 5045, under the green "Nothing vanishes" message.
- It's easiest to miss after a removal. In the first example, type 3300 over Northgate's value,
  remove Hillcrest, and press Ctrl+Z. Hillcrest stays removed, and Northgate becomes 330, in the file
  too, with no new warning.
- The Undo button takes the damage back, if she notices it before a reload. A bare field in Chromium
  joins text in the same way once a script has set it, but this page sets its fields all the time,
  and its own message tells her to use Undo.

**2. In high contrast, the chosen chart's card can't be read, and the inks are blank.**

- Input: open the page with forced colors on, as a Windows contrast theme has them. This was tried
  with Chromium's emulation of `forced-colors: active`, both light and dark.
- Right answer: the chosen card shows its unit and worst change, as the other two do, and each ink's
  button shows its color, since it has no visible name.
- What it did: "1 = 200" and "Worst change 4.4%" were black on near black, or white on cream. Eleven
  of the twelve inks were identical empty boxes. The chart itself was right.

### For the owner to decide

README.md allows each of these, or is silent, but they could hurt. The worst is first.

1. **Should a click that changes nothing visible use up one of the ten earlier charts?** With ten
   listed, open the newest and click its "Best" card, which is already in use. Its file is the same.
   Do that with the next two, and press "New chart". Those three are now each listed twice, under
   the same title, and the three oldest are gone for good, with no warning.
2. **Should a column that lands in one field be refused?** Drop the text `482⏎315⏎204⏎` on an empty
   value, or paste it with only carriage returns between its lines. It's charted as one figure of
   482,315,204, with no query.
3. **Should the note name every figure that's less than a square?** With "At least one square each",
   Car 99%, Tram 0.5% and Ferry 0.5% get 98, 1 and 1. The note says "Ferry is less than a square but
   is shown as one." Tram is the same size and is drawn the same, so a reader would think it larger.
4. **Should the key and note be copied while a figure is left out?** In "A council's budget", add a
   footnote's star to £168m. There's a warning and the download is stopped, but "Copy" still gives
   "Each square = 1% of £244m", where the budget is £412m.
5. **Should a pasted heading or total be queried?** Paste Area 2026, Leeds 1500, York 500 and Total
   2000 as a hundred squares. All four are charted, the key is "1% of 6,026", and the message is green.
6. **Should a label keep the "m" that was typed?** Heights of 8,849m, 1,345m and 310m are printed as
   8.849bn, 1.345bn and 310m, since "m" always means million.
7. **Are right-to-left words meant to work?** A Hebrew headline that ends in "?" has it at the wrong
   end of its line in the file.
