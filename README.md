# One Icon Stands For

A pictogram calculator for newspaper designers. It chooses what each little symbol should stand
for, so that a chart fits its column and distorts the figures least.

1. Type the figures, or paste them from a spreadsheet. `4,820`, `£1.2m` and `41%` all work. If
   they're part of a whole, give it in "Out of", and the rest is drawn in pale gray.
2. Give the width, the depth and the smallest legible symbol, and say whether halves are allowed.
3. Choose rows of symbols or a hundred squares, and pick one of the best three charts. The tables
   show what rounding does to each figure and comparison, and what more depth would buy. In a
   hundred squares, "At least one square each" keeps a tiny figure from vanishing.
4. Copy the key and the note, or download the chart as an SVG file at its printed size.

It has no server, and keeps your draft and your last ten charts in the browser. It's written in
Stet.

    stet run --watch    # serves the page, and needs Node 22.15 or later
    stet test           # runs the tests, and with --scripts those in test/ too
    stet prove          # proves the claims
    stet release        # writes the site to site/dist

## Part of a whole

- "Out of" is optional, and is read like a last value, so a sign that's typed once goes for it and
  the figures alike. With percentages it must be 100. In a hundred squares it must be at least the
  figures' total, and in rows at least the largest figure.
- If it breaks those rules or can't be read, there's no chart, and the page says why, at the field
  and in the chart's place. If it's too small, the message gives both amounts. A chart still needs a
  figure above zero.
- When percentages that add up to less than 100 are scaled, the warning has a button, "Show them out
  of 100%", which fills it in as one step of Undo.
- The pale gray shows on white, and is lighter than every ink. The small previews and the file have
  it too.
- "Out of" and "Call the rest" are saved, undone and set aside as the headline is. They stay through
  a paste or a change of kind, and "New chart" empties them. Charts from before there were such
  fields open with both empty.
- After the start of a sentence or a comparison, "The rest" and "The whole" are written "the rest"
  and "the whole". A figure's own name, or another name for the rest, is always as it was typed.

**In a hundred squares**

- The rest is the whole less the figures' total. If it's above zero, it's one more figure, typed
  last, in the sharing, key, legend, tables, warnings and note. Its squares are pale, and it doesn't
  count toward the twelve.
- It's called "The rest", unless "Call the rest" is filled in. That field shows only for a hundred
  squares, while there's anything in "Out of".

**In rows**

- The whole is rounded as a figure is, and every row is that long: the figure's symbols in ink, and
  then pale ones. A figure's half symbol is completed in pale, unless the row ends there. A zero is
  all pale.
- Pale symbols have to fit and be legible like the others, and count in a chart's number of symbols.
- The limit of 1,000 applies to the whole times the number of rows. The figures alone still set the
  largest unit and its decimals. If no unit is left, the page says that the figures are too small to
  draw out of that whole.
- In the ranking, tables, warnings and note, the whole is one more figure, last, called "The whole".
  It has no row in the chart. Like the rest, it has a figure's say in whether the chart's numbers
  have pence or short forms.
- Except with percentages, the note begins "Each figure is out of 650 seats.", with the amount
  worded as the key words a unit.

## At least one square each

- This switch shows only for a hundred squares, and does nothing to rows. It starts off, also in the
  examples and in charts from before there was one. It's saved, undone and carried to a new chart as
  "Allow half symbols" is.
- With it on, the squares are first shared as usual. Then each figure that would vanish, the rest
  included, is given one. A true zero still gets none. If nothing would vanish, nothing changes.
- Those squares are taken one at a time from the figure that has the most, which can be the rest. If
  several have as many, the smallest value gives, so that a larger one never has fewer. Of equal
  values, the later gives first. A giver may end up a square or more below its exact share.
- The note says "Arts is less than a square but is shown as one.", or "Tram and Ferry are less than
  a square but are shown as one each."
- Being given a square has no warning. The previews, tables, file and other warnings go by the new
  counts, so 0.2% and 0.3% with a square each are still said to look equal.

## Pasting

- A paste of one column or two changes only the rows that it covers, and adds rows if it runs past
  the end. Empty rows at its end clear the rows that they cover, but don't add any.
- The exception is two or more filled rows, in two columns, pasted at the first figure. They replace
  the whole list.
- If a paste removes rows that had something in them, or leaves them wholly empty, a message says
  how many, and that Undo brings them back. Rows that get new text don't count.
- If a paste empties a name and leaves that row with a value, a message says "1 name was erased.
  Undo brings it back." or "2 names were erased. Undo brings them back." Both messages may show.
- One filled line that's pasted into a name, with no tab and only empty lines after it, changes that
  name alone, and goes where the cursor is. That's how a line is copied from a web page.
- In a name, each run of line breaks becomes one space, and any at either end are dropped. That goes
  for names in saved charts too. A line break is a line feed or a carriage return.
- A cell of several lines that's pasted alone into a figure's name or value loses the spreadsheet's
  quotation marks. In a name, it goes where the cursor is. One line that's pasted alone keeps its
  own quotation marks.
- If a value's cell has two or more filled lines, pasted alone or with others, nothing changes, and
  a message says "A value has more than one line, so nothing was pasted."
- A paste keeps the chosen unit and grid, as typing does, unless it replaces the whole list.

## Undo

- Ctrl+Z does just what the Undo button does, wherever the focus is, and Ctrl+Shift+Z and Ctrl+Y do
  what Redo does. Cmd counts as Ctrl. With no step to take, nothing changes.
- Undo and Redo in the browser's own menus do the same, or nothing, since it's the browser that
  decides when to offer them. Its own history of a field is never used.

## High contrast

With forced colors on, light or dark, the chosen card has the same colors as the others, and a thick
border. Each ink shows its own color, the chosen one has a ring, and the focus is a dashed one.

## Earlier charts

- There's one open chart, which all tabs share. Undo is forgotten at a reload, or when another tab
  changes that chart.
- "New chart", an example or an earlier chart first sets the open chart aside, without asking. The
  "Earlier charts" menu holds the last ten, newest first. It outlasts a reload, all tabs share it,
  and it's disabled when empty.
- Each is listed by its headline, or else its first filled name, or else as "Untitled".
- A chart with no name, value or headline, and nothing in "Out of" or "Call the rest", isn't set
  aside, and nor is an unchanged example. One that's identical to a listed chart moves to the top.
  Any difference counts, even an empty row, the color or a chosen unit.
- Choosing one opens it exactly as it was, as one step of Undo. It keeps its place, unless setting
  the open chart aside pushes it out as the oldest, or moves it up because they're identical. Undo
  and Redo never change the menu.

## Where the brief was silent

- **Round units** are 1, 2, 2.5 and 5 times a power of ten. None is above the largest value, has
  more decimals than the figures, or goes into their total more than 1,000 times. With a whole,
  that total is the whole times the number of rows.
- **The least distortion** means the fewest vanished figures, then the smallest worst change to any
  figure or ratio that's drawn, then the fewest pairs that wrongly look equal or unequal, and then
  the largest unit. Changes are compared as they're shown, to the nearest tenth of a percent and up
  from midway, so one of "<0.1%" ties with none at all, and an exact chart can lose to it.
- **A hundred squares** are whole ones, shared by largest remainders. A tie goes to the smaller
  value, and then the earlier one. So 50.5% and 49.5% get 50 squares each, and equal values can
  differ by a square. The page warns of both. "At least one square each" may then move some.
- **Percentages that don't add up to 100** are scaled to fill a hundred squares, with a warning. So
  "41%" alone fills them all, until "Out of" is filled in.
- **The space** holds the headline, key, labels, note and source too, in Helvetica or Arial at 11,
  7.5 and 6.5 points. Symbols grow to 12 mm tall at most, unless the smallest legible one is larger.
- **A word of up to thirty letters** is never split, except in a language that has no spaces. A
  longer one that's too wide for its line breaks after its slashes and hyphens, with as many pieces
  to a line as fit, and nothing is added or dropped. Each piece then counts as a word, so only one
  of over thirty letters is broken at any letter, and a shorter one can make a column too narrow.
  Slashes and hyphens count as letters, and a dash or a non-breaking hyphen isn't a place to break.
- **A word such as "million"** at the start of what the figures count is part of the key's number,
  as in "1 million people".
- **The key's symbol,** in a chart of rows, is as tall as the smallest legible one, or 3 mm if that's
  more, and its words are centered on it. The color patches in a hundred-square chart's legend are
  always 3 mm, even if the smallest legible symbol is larger.
- **A chart has up to twelve figures,** from 0 to 500 trillion, with up to three decimals. A true
  zero gets no symbols in ink, and isn't said to vanish. A value that can't be read is left out with
  a warning, and the chart can't be downloaded until it's mended or removed. Thousands are marked by
  commas or by spaces, but not both.
- **The tip about more room** offers the least depth, in whole millimetres, at which a better chart
  fits. It names and chooses the chart that's "Best" at that depth, and says what it gains over the
  one in use. A button in "Everything that was tried" chooses its own row.
- **Money** in $, £, €, ¥ or ₹ has two decimals if it isn't whole, or three if it needs them, as in
  £6.50 and £1.459. If any figure isn't whole, the whole figures get two as well, as in £5.00. Any
  other whole sum has none, such as a unit, a total or what a row looks like. Short forms such as
  £1.2m, percentages and plain numbers have no zeros added.

## Limits

- Stet's pages are experimental, and this one has only been tried in Chromium.
- A point always marks decimals, "m" always means million, and a sign that's typed once goes for
  every figure. So "4.820" is 4.82, and "0.41" next to "35%" is 0.41%. The labels show what was
  read, but the page doesn't query it.
- Several lines are read as one number if they're dropped in a value, parted only by carriage
  returns, already saved there, or pasted in "Out of".
- A pasted heading or total is charted like any other figure.
- A spreadsheet's column of one name and then empty cells looks just like a line from a web page, so
  it doesn't clear the names below.
- A pasted new list doesn't set the old chart aside.
- Choosing the tenth earlier chart can cost it its place, and a click on the card in use can make a
  chart count as a new one.
- If the browser's storage is full, the page says that it couldn't save. "New chart" can then lose
  the open chart, since one that's set aside may last only until a reload.
- The key can't be reworded, and it can be copied while a figure is left out.
- The table shows a share of 0.004% as 0.00%.
- The note doesn't name a small figure that won its square in the sharing.
- The widths of unusual characters are guessed. Greek and Cyrillic get more room than they need, and
  a script that Helvetica and Arial lack may get too little.
- Right-to-left text isn't supported.

## The rules that it keeps

The proofs cover the way from the figures, once they've been read, to the drawing, which says where
each symbol and word goes. They hold whenever the code finishes. These parts are **only tested**,
for every rule below:

- **Reading the form:** that each name, value, length and "Out of" is read as it was typed.
- **Showing the answer:** that the screen and the downloaded file show the drawing, and that the
  screen shows the warnings.
- **The wording:** that the key, labels and note reach the drawing complete, and that their numbers
  are written correctly. Where a warning or the note "says" something below, it's proved to contain
  the names and a phrase such as "look equal". That they're in one sentence, with no wrong names,
  is only tested.
- **Finding a chart:** that one is offered whenever one could fit.

In the table, "the switch" is "At least one square each". The rest counts as a figure, and so does
the whole in the rules about warnings and ranking. The files are in site/src.

| Proved | Where | Only tested |
|-|-|-|
| A hundred-square chart has exactly 100 squares, and all are whole. | tally, drawing | That they fill their rectangle, and that each figure has its own color |
| Each figure's squares are less than one from its exact share, and spare squares go to the largest remainders. Only the switch changes that, and only if something would vanish. It moves nothing in rows. | apportion, tally, trial, drawing | Who wins a tie, and that the switch leaves the file the same if no square moves |
| With the switch on, every figure above zero has a square, and no true zero has. Only a figure that would vanish is given one. It really is less than a square, and the note says so. A figure that gives ends at most one square behind any other. | apportion, tally, story, trial, drawing | Which of two equal values gives, and that the switch is shown, saved and undone |
| A larger value never gets fewer symbols than a smaller one. | tally, drawing | That each row of symbols is next to its own label |
| In rows, each figure gets the nearest symbol at the chart's unit, or the nearest half if halves are allowed. | draft, search, trial, story, drawing | That the printed key gives that unit |
| "Out of" is never ignored. There's no chart if it's too small, or if it isn't 100 with percentages. In a hundred squares, the figures and any rest add up to it. | whole, draft | That one which can't be read gives no chart, that a good one is never refused, the message, the button, and the rest's name |
| Ink and pale together make the whole: a hundred squares, or in every row the whole's own symbols, rounded as a figure's are. Only the rest, and what follows a figure in its row, are pale. With "Out of" empty, no figure's symbol is. | draft, tally, trial, drawing | That the ink comes first, that a pale half meets its half in ink, the gray itself, the colors in the key and legend, and the note's first sentence |
| If a figure is less than the whole but fills its row, the page says that they look equal. If it gets all hundred squares, the page says that something has vanished. | trial, drawing | When "the rest" and "the whole" have a capital |
| If a figure vanishes, different values look equal, or equal ones look different, a warning says so. There are no false alarms. | flaws, story, trial | The badges that count them |
| The note says so too, though it needn't add that figures with no symbols look equal. | story, trial | Its sentences about rounding and scaled percentages |
| By the page's own measurements, every chart that's offered fits the space with its words and key. The symbols or squares in its grid are at least as tall as the smallest legible one. None runs past the right edge, or into the note's room. | grid, trial, drawing | The widths of letters, that the words and key are where they were measured, the top and left edges, that nothing overlaps, and that an offer of more depth is just enough |
| In rows, the key's symbol is also at least as tall as the smallest legible one. | trial, drawing | That the key has a symbol, its exact size and centering, and that the screen and the file keep all sizes to a hundredth of a point |
| Of the charts that were tried and fit, the one that's ranked best has the least distortion, as defined above, and the others follow in order. A tie goes to the one that was tried first. | distortion, scale, flaws, search | Which units and grids are tried and in what order, and which chart is in use |
| Going by the depth that each chart is said to need, the tip about more room asks for the fewest whole millimetres that allow a better chart, and none that would fit there has less distortion than the one it offers. | search, trial | That those depths are right, who wins a tie, the tip's words, and that its button puts that chart in use |
| The figures that are charted and those that are reported as left out add up to the number of rows with anything typed in them. | draft | That they're the right ones, and that one which is left out stops the download |
| Unless it replaces the whole list, a paste changes no row that it doesn't cover. If it's accepted, each name and value that are pasted together arrive in their row, unchanged unless they have a line break. Pasted cells put no line break in a name. | pasting, draft | Splitting the clipboard into cells, which pastes are refused, pastes of one column, what empty rows clear, what line breaks become, here and in saved charts, and when the chosen unit and grid stay |
| If a paste removes a filled row, leaves it wholly empty or empties its name, there's a message. If it does none of those, there's no message about a loss. | pasting | The message's words and count, that every paste is checked for this, and that the page shows it |
| A chart that's set aside goes to the top of the list just as it is. The others keep their order, up to ten in all. None is dropped but the tenth, or one with all the same figures, words and settings as the new one. | earlier | Which charts are worth keeping, that none is listed twice, their titles, that the page sets one aside each time, and that it's saved and opens as it was |

Wrapping words, the tables, Undo, saving and everything else on the page are only tested. Some
limits are checked as the page runs, and aren't proved, such as that no depth is below zero, and
that there are no more figures than squares.

### How the rest is tested

- **Proofreading.** For generated figures, wholes and spaces, svg_file.tests reads each chart's file
  back, counts its symbols, and works out what its key and note should say. warnings.tests does that
  with the page's own download, and expects the picture, warnings and badges on the screen to agree.
  It also takes the tip about more room, and counts what that gained. With "At least one square
  each", both expect the exact counts that a plain model gives.
- **A plain model** in search.tests gives the units, their ranking and the next better chart.
- **Pastes, earlier charts and line breaks** have plain models too. figures_form.tests makes
  generated pastes into generated forms, masthead.tests takes generated steps in two tabs, and
  typeset.tests wraps generated words.
- **Undo.** `test/undo.py` mixes random edits with every route to Undo and Redo in Chromium, and
  expects each to give the form that came before or after.
- **High contrast.** `test/contrast.py` turns on Chromium's emulation of forced colors, and measures
  the pixels of the page's words, the inks and the marks on what's chosen.
- **Overlaps.** drawing.tests tries every grid of every chart, in both kinds, with halves and
  without, and at each depth that's offered. It goes by the page's own widths for letters.
  results.tests compares those with Chromium's, for the common Latin, Greek and Cyrillic ones.
- **Planted mistakes.** `slow/plant_mistakes.py` puts each mistake of slow/mistakes.txt into a copy
  of the project, and expects a test to fail. It takes half an hour, so the gate leaves it out.
  Run it after changing a view, the file or their tests.

## Stet's parts

The page uses the starter's look, data_table, sortable, undo, icons, tabs, menus, toasts and
tooltips. From shortcuts it takes just the names of keys, since its listener leaves Ctrl+Z to a
text field. It leaves out dialog, since a change can be undone and a chart is set aside, and panes,
since the form has one useful width and goes above the results on a phone. The charts' symbols
aren't from icons, whose line drawings can't be cut in half or written to a file.
