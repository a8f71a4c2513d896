# Reviews

## 2027-01-09, at 00c7b93

Two bugs, and neither breaks SPEC.md's three rules. All of this was seen in the built page, in
Chromium.

### What was tried

- About 2,000 generated forms, of both kinds, with wholes, ties, zeros, both switches and values up
  to 490 trillion. Their units, ranking, counts, warnings, notes and files agreed with a model in
  exact fractions, written from README.md. In 4,000 of their grids, nothing overlapped, and no
  word's box was more than a point outside the space.
- About 4,000 random edits, pastes, picks, Undos and Redos. Every few steps, the page was compared
  with itself after a reload, and it never differed or panicked.
- Real clipboard pastes, with quotes, headings, line breaks and 100,000 empty rows. Control
  characters in a name, which left the file valid XML. A 2,000-word headline, twelve huge figures
  and 1,000 symbols, each drawn or refused in under a second.
- Two tabs, a full list of earlier charts, full storage, a phone's width and an input method.
- Not judged: the widths of scripts that this machine may have no font for, other browsers, and the
  file in a layout program.

### Bugs

**1. The tip about more room can choose the worst of the charts that its depth would buy.**

- Input: press "New chart", and enter A 4810, B 4660, C 3800, D 450, E 370 and F 250. Use rows of
  houses with halves, a width of 152 mm, a depth of 60 mm and a smallest symbol of 6 mm. Press the
  tip's "Make it 64 mm deep".
- Right answer: the tip offers and chooses 1 = 250. "Everything that was tried" gives that the same
  64 mm, with a worst change of 11.2% and nothing that looks equal. SPEC.md has the page choose the
  unit that "distorts the figures least", and README.md's "shallowest chart" doesn't favor a worse
  one at the same depth.
- What it did: the tip said "1 = 1,000 would bring back 3 lost figures", and its button chose that
  chart, which the page itself then ranks third. It draws 250 at twice its size, and 450, 370 and
  250 alike. The next tip asks for 97 mm. Typing 64 mm by hand is better than taking the advice.
- How often: in 6 of 315 tips on random ordinary figures, the chosen chart wasn't the best at its
  new depth.

**2. A name from a spreadsheet cell that has a line break in it is garbled.**

- Input: in the first name, paste the two rows `"Health and⏎social care"⇥168⏎Schools⇥121⏎`, where ⏎
  is a line break and ⇥ a tab. That's how a spreadsheet copies a cell of two lines. Then type `*` at
  the end of that name.
- Right answer: the field reads "Health and social care", as the chart does at first, and then both
  gain a star. An edit shouldn't change another part of the name.
- What it did: the field read "Health andsocial care". After the star, the chart and the downloaded
  file had "Health andsocial care*", with no warning.
- Pasting that cell alone, as `"Health and⏎social care"⏎`, also goes wrong. The spreadsheet's
  quotation marks are kept, and are printed in the file.

### For the owner to decide

README.md allows each of these, or is silent, but they could hurt. The worst is first.

1. **Should a paste say when it erases a name?** Triple-click a line of a web page and copy it, and
   Chromium adds two line breaks. Paste that over "Northgate" in the first example, and "Old Town"
   below it is erased. There's no message, since that row keeps its value, and the file can be
   downloaded with "Figure 3" as a label.
2. **Should looking at the oldest earlier chart cost it its place?** With ten listed and a new one
   open, choose the tenth, press Undo and reload. The tenth is gone for good, with no warning.
3. **Should a pasted new list set the old chart aside?** It doesn't, and if it's as long as the old
   list there's no message either. After a reload the old figures are gone. The old headline and
   "Out of" stay on the new figures.
4. **Should "New chart" wait if storage is full?** With eight figures typed, it said that changes
   couldn't be saved, but it did save the empty form over them. After a reload the chart was gone.
5. **Should a tiny share be "Really 0.00%"?** For 0.004% out of 100, with "At least one square
   each", the table says that it's really 0.00% and that the rest is really 100.00%.
6. **Should the key be editable?** Shares of 0.41, 0.35 and 0.24 "voters" give "Each square = 1% of
   one of the voters". £30 and £50 "a week" give "Each symbol = £20 of a week". The page has no way
   to reword either.

"4.820" is still read as 4.82, and "0.41" next to "35%" as 0.41%, as the owner has already decided.

### What's called proved

In a scratch copy, `stet prove` still passed with all six of these slips: each value halved and
renamed as it's read, an unreadable "Out of" taken as 100, every filled paste refused, the note left
out of the drawing, every label's value printed as 0, and most units never tried. The tests weren't
run on that copy. README.md called one of these proved, the unreadable "Out of". It now says of
each that it's only tested.
