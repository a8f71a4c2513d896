# One Icon Stands For

This page is a pictogram calculator for newspaper designers. You give it some figures and the space
that you have, and it chooses what each little symbol should stand for, so that the chart fits its
column and distorts the figures least. It also writes the key and the note, and warns you if a
figure vanishes or two different ones look equal.

It has no server, and keeps your draft and your last ten charts in the browser.

## Starting it

The page is written in Stet. Run these from the project's top, with Node 22.15 or later.

    stet run --watch    # serves the page at http://127.0.0.1:8080
    stet test           # runs the tests, and with --scripts those in test/ too
    stet prove          # proves the claims
    stet release        # writes the site to site/dist

## Making a chart

1. Type the figures, or paste them from a spreadsheet. `4,820`, `£1.2m` and `41%` all work. If
   they're part of a whole, give it in "Out of", and the rest is drawn in pale gray.
2. Give the width, the depth and the smallest legible symbol, and say whether halves are allowed.
3. Choose rows of symbols or a hundred squares, and pick one of the best three charts. The tables
   show what rounding does to each figure and comparison, and what more depth would buy.
4. Copy the key and the note, or download the chart as an SVG file at its printed size.

### An example

At a first visit, press "New chart". Type the names and values below in the first four rows, and
type `commuters` in "What they count". Make the width `48 mm`, the depth `50 mm` and the smallest
symbol `5 mm`. Leave "Allow half symbols" on, and under "The look", choose the person.

The best chart has the key "Each symbol = 500 commuters", and gives each figure these symbols.

| Name | Value | Symbols |
|-|-|-|
| Bus | 4,300 | 8½ |
| Bike | 1,250 | 2½ |
| Walking | 1,180 | 2½ |
| Ferry | 390 | 1 |

Its note is "Rounded to the nearest half symbol. Bike and Walking look equal but are not."

## What's proved, and what's only tested

The proofs cover the way from the figures, once they've been read, to the drawing, which says where
each symbol and word goes. They hold whenever the code finishes. These four jobs are **only
tested**, for every rule below:

- Each name, value, length and "Out of" is read as it was typed.
- The screen and the downloaded file show the drawing, and the screen shows the warnings.
- The key, labels and note reach the drawing complete, with their numbers written correctly. Where a
  warning or the note "says" something, it's proved to contain the names and a phrase such as "look
  equal". That they're in one sentence, with no wrong names, is only tested.
- A chart is offered whenever one could fit.

In the tables, the rest counts as a figure, and so does the whole in the rules about warnings and
ranking. "Where" names the files in site/src that have the claims.

### SPEC.md's three rules

| Proved | Where | Only tested |
|-|-|-|
| A hundred-square chart has exactly 100 squares, and none is cut. | promises, tally | They fill their rectangle, and each figure has its own color. |
| A larger value never gets fewer symbols than a smaller one. | promises, tally | Each row of symbols is next to its own label. |
| If a figure vanishes or two different values look equal, a warning says so. | promises, flaws, story | The badges count them correctly. |

### Counts, warnings and notes

| Proved | Where | Only tested |
|-|-|-|
| In rows, each figure gets the nearest symbol at the chart's unit, or the nearest half if those are allowed. | promises, tally, search, draft | The printed key gives that unit. |
| Each figure's squares are less than one from its exact share, unless it gives some up for "At least one square each". | promises, tally | |
| Spare squares go to the largest remainders. | apportion, tally | The right figure wins a tie. |
| If equal values look different, a warning says so. | flaws, story, trial | |
| No warning about vanishing or looking equal or different is a false alarm. | flaws, trial | |
| The note says what those warnings do, but needn't add that figures with no symbols look equal. | story, trial | It explains rounding and scaled percentages. |
| The figures charted and those reported as left out add up to the number of filled rows. | draft | They're the right ones, and one that's left out stops the download. |

### "At least one square each"

| Proved | Where | Only tested |
|-|-|-|
| With it on, every figure above zero has a square, and no true zero has. | promises, apportion | The switch is shown, saved and undone. |
| Only a figure that would vanish is given a square. It really is less than one, and the note says so. | promises, tally, story | |
| A figure that gives ends at most one square behind any other. | apportion, tally | The right one of two equal values gives. |
| It moves nothing in rows, or if nothing would vanish. | trial | The file is then the same. |

### "Out of"

| Proved | Where | Only tested |
|-|-|-|
| It's never ignored. There's no chart if it's too small, or if it isn't 100 with percentages. | whole, draft | An unreadable one gives no chart, and a good one is never refused. The message and the button are right. |
| In a hundred squares, the figures and any rest add up to it. | draft | The rest has the right name. |
| In every row, ink and pale together make the whole's symbols, rounded as a figure's are. | promises, tally | The ink comes first, a pale half meets its half in ink, and the note begins with the whole. |
| Only the rest, and what follows a figure in its row, are pale. With "Out of" empty, no figure's symbol is. | promises, tally | The gray, and the colors in the key and legend, are right. |
| If a figure is less than the whole but fills its row, the page says that they look equal. | promises | "The rest" and "The whole" have a capital only where they should. |
| If such a figure gets all hundred squares, the page says that something has vanished. | promises | |

### Fitting and ranking

| Proved | Where | Only tested |
|-|-|-|
| By the page's own measurements, every chart that's offered fits the space with its words and key. | trial, grid | The letters' widths are right, and the words are where they were measured. |
| No symbol in the grid runs past the right edge, or into the note's room. | promises, grid | None passes the top or left edge, and nothing overlaps. |
| No symbol or square in the grid is shorter than the smallest legible one. | trial, drawing | The screen and the file keep sizes to a hundredth of a point. |
| In rows, nor is the key's symbol. | promises, trial | The key has a symbol, of the right size and centered. |
| The charts that were tried and fit are ranked by least distortion. A tie goes to the one tried first. | search, distortion | The right units and grids are tried, in order, and the right chart is in use. |
| The tip about more room asks for the fewest whole millimetres that allow a better chart. | search, trial | The depth that each chart is said to need, which the proof goes by, is just enough. |
| No chart that would fit that depth has less distortion than the one it offers. | search | The right one wins a tie, and the tip's words and button are right. |

### Pastes and earlier charts

| Proved | Where | Only tested |
|-|-|-|
| Unless it replaces the whole list, a paste changes no row that it doesn't cover. | pasting | The clipboard is split into the right cells, and the right pastes are refused. |
| If it's accepted, each name and value that are pasted together arrive in their row, unchanged unless they have a line break. | pasting | A paste of one column arrives, and empty rows clear what they should. |
| Pasted cells put no line break in a name. | pasting, line_breaks | Line breaks become spaces, in saved charts too. |
| A paste has a message about a loss just when it removes or empties a filled row, or empties a name. | pasting, losses | Every paste is checked, the page shows the message, and its words and count are right. |
| A chart that's set aside goes to the top of the list as it is. The others keep their order, up to ten. | earlier | The right charts are set aside, with the right titles, and none is listed twice. |
| None is dropped but the tenth, or one with all the same figures, words and settings as the new one. | earlier | Each is saved, and opens as it was. |

Everything else is only tested, including wrapping words, the tables, Undo, saving, and when the
chosen unit and grid stay. Some limits are checked as the page runs, and aren't proved, such as that
no depth is below zero, and that there are no more figures than squares.

## The page's rules

### Figures and numbers

- A chart has up to twelve figures, from 0 to 500 trillion, with up to three decimals. It needs one
  above zero. Thousands are marked by commas or by spaces, but not both.
- A sign such as £ or % that's typed once goes for every figure, and for "Out of", which is read
  like a last value.
- A value that can't be read is left out with a warning, and the chart can't be downloaded until
  it's mended or removed.
- A true zero gets no symbols in ink, and isn't said to vanish.
- Money in $, £, €, ¥ or ₹ has two decimals if it isn't a whole number, or three if it needs them,
  as in £6.50 and £1.459. If any figure has decimals, the other figures get two, as in £5.00. Any
  other whole number has none, such as a unit, a total or what a row looks like. Short forms such as
  £1.2m, percentages and plain numbers have no zeros added.
- A word such as "million" at the start of what the figures count is part of the key's number, as in
  "1 million people".

### Choosing a chart

- The units that are tried are 1, 2, 2.5 and 5 times a power of ten. None is above the largest
  figure, has more decimals than the figures, or goes into their total more than 1,000 times. With a
  whole, that total is the whole times the number of rows, and if no unit is left, the page says
  that the figures are too small to draw out of that whole.
- The least distortion means the fewest vanished figures, then the smallest worst change to any
  figure or ratio that's drawn, then the fewest pairs that wrongly look equal or unequal, and then
  the largest unit.
- Changes are compared as they're shown, to the nearest tenth of a percent and up from midway. So
  one of "<0.1%" ties with none at all, and an exact chart can lose to it.
- The tip about more room offers the least depth, in whole millimetres, at which a better chart
  fits. It names and chooses the chart that's "Best" at that depth, and says what it gains over the
  one in use. A button in "Everything that was tried" chooses its own row.
- The chosen unit and grid stay through typing and pasting. They're forgotten when a paste replaces
  the whole list, when the kind of chart changes, and in a new chart.

### A hundred squares

- The squares are shared by largest remainders. A tie goes to the smaller value, and then the
  earlier one. So 50.5% and 49.5% get 50 squares each, and equal values can differ by a square. The
  page warns of both.
- With "Out of" empty, percentages that don't add up to 100 are scaled to fill the squares, with a
  warning, so "41%" alone fills them all. If they add up to less, the warning has a button, "Show
  them out of 100%", which fills in "Out of" as one step of Undo.
- The switch "At least one square each" shows only for a hundred squares, and starts off, also in
  the examples. With it on, the squares are first shared as usual, and then each figure that would
  vanish is given one.
- Those squares are taken one at a time from the figure that has the most. If several have as many,
  the smallest value gives, and of equal values, the later. A giver may end up a square or more
  below its exact share.
- The note then says "Arts is less than a square but is shown as one.", or "Tram and Ferry are less
  than a square but are shown as one each."
- Being given a square has no warning. The previews, tables, file and other warnings go by the new
  counts, so 0.2% and 0.3% with a square each are still said to look equal.

### Part of a whole

- "Out of" is optional. With percentages it must be 100. In a hundred squares it must be at least
  the figures' total, and in rows at least the largest figure.
- If it breaks those rules or can't be read, there's no chart, and the page says why, at the field
  and in the chart's place. If it's too small, the message gives both amounts.
- It adds one more figure, last, to the ranking, tables, warnings and note. That figure doesn't
  count toward the twelve, and has a say in whether the chart's numbers have pence or short forms.
- In a hundred squares, that figure is the rest, which is the whole less the figures' total, if
  that's above zero. It's in the sharing, key and legend too, it can give a square or be given one,
  and its squares are pale.
- It's called "The rest", unless "Call the rest" is filled in. That field shows only for a hundred
  squares, while there's anything in "Out of".
- In rows, that figure is "The whole". It has no row, but it's rounded as the others are, and every
  row is that long, with the figure's symbols in ink and then pale ones. A half symbol is completed
  in pale, unless the row ends there, and a zero is all pale.
- In rows, except with percentages, the note begins "Each figure is out of 650 seats.", with the
  amount worded as the key words a unit.
- Pale symbols have to fit and be legible like the others, and count in a chart's number of symbols.
  Their gray shows on white and is lighter than every ink, in the small previews and the file too.
- After the start of a sentence or a comparison, "The rest" and "The whole" are written "the rest"
  and "the whole". A figure's own name, or another name for the rest, is always as it was typed.

### The space and the look

- The space holds the headline, key, labels, note and source too, in Helvetica or Arial at 11, 7.5
  and 6.5 points. Symbols grow to 12 mm tall at most, unless the smallest legible one is larger.
- In rows, the key's symbol is as tall as the smallest legible one, or 3 mm if that's more, and its
  words are centered on it. The patches in a hundred squares' legend are always 3 mm.
- A word of up to thirty letters is never split, except in a language that has no spaces. Slashes
  and hyphens count as letters.
- A longer word that's too wide for its line breaks after its slashes and hyphens, but not at a dash
  or a non-breaking hyphen. As many pieces go on a line as fit, and nothing is added or dropped.
  Each piece then counts as a word, so only one of over thirty letters is broken at any letter, and
  a shorter one can make a column too narrow.
- With forced colors on, light or dark, the chosen card has the same colors as the others, and a
  thick border. Each ink shows its own color, the chosen one has a ring, and the focus is a dashed
  one.

### Pasting

These rules are for a figure's name and value. Any other field takes a paste as typing.

- A paste of one column or two changes only the rows that it covers, and adds rows if it runs past
  the end. Empty rows at its end clear the rows that they cover, but don't add any.
- The exception is two or more filled rows, in two columns, pasted at the first figure. They replace
  the whole list.
- A paste is refused, with a message, if it has more than two columns, if it would make more than
  twelve figures, or if a value's cell has two or more filled lines. The message gives the first of
  those reasons, and nothing changes.
- If a paste removes or wholly empties rows that had something in them, a message says how many, and
  that Undo brings them back. Another says so of names that it empties in rows that keep a value, as
  in "1 name was erased. Undo brings it back." Both may show. Rows that get new text don't count.
- One filled line that's pasted into a name, with no tab and only empty lines after it, changes that
  name alone, and goes where the cursor is. That's how a line is copied from a web page.
- A cell of several lines that's pasted alone loses the spreadsheet's quotation marks, and in a name
  it too goes where the cursor is. One line that's pasted alone keeps its own quotation marks.
- In a name, each run of line feeds and carriage returns becomes one space, and any at either end
  are dropped. That goes for names in saved charts too.

### Undo, saving and earlier charts

- There's one open chart, which all tabs share. All of its fields and switches are saved, undone and
  set aside with it. Undo is forgotten at a reload, or when another tab changes that chart.
- Ctrl+Z does just what the Undo button does, wherever the focus is, and Ctrl+Shift+Z and Ctrl+Y do
  what Redo does. Cmd counts as Ctrl. With no step to take, nothing changes.
- Undo and Redo in the browser's own menus do the same, or nothing, since it's the browser that
  decides when to offer them. Its own history of a field is never used.
- "New chart" empties the figures, the words, "Out of" and "Call the rest". It keeps the space, the
  look and both switches. A paste or a change of kind leaves "Out of" and "Call the rest" alone.
- A chart that was saved before there were such things opens with "Out of" and "Call the rest"
  empty, and with "At least one square each" off.
- "New chart", an example or an earlier chart first sets the open chart aside, without asking. The
  "Earlier charts" menu holds the last ten, newest first. It outlasts a reload, all tabs share it,
  and it's disabled when empty.
- Each is listed by its headline, or else its first filled name, or else as "Untitled".
- A chart with no name, value or headline, and nothing in "Out of" or "Call the rest", isn't set
  aside, and nor is an unchanged example. One that's identical to a listed chart moves to the top.
  Any difference counts, even an empty row, the color or a chosen unit.
- Choosing one opens it exactly as it was, as one step of Undo. It keeps its place, unless setting
  the open chart aside pushes it out as the oldest, or moves it up because they're identical. Undo
  and Redo never change the menu.

## Limits

- Stet's pages are experimental, and this one has only been tried in Chromium.
- A point always marks decimals, and "m" always means million. So "4.820" is 4.82, and "0.41" next
  to "35%" is 0.41%. The labels show what was read, but the page doesn't query it.
- Several lines are read as one number if they're dropped in a value, parted only by carriage
  returns, already saved there, or pasted in "Out of".
- A pasted heading or total is charted like any other figure.
- A spreadsheet's column of one name and then empty cells looks just like a line from a web page, so
  it doesn't clear the names below.
- A pasted new list doesn't set the old chart aside.
- Choosing the tenth earlier chart can cost it its place, and a click on the card in use can make a
  chart count as a new one.
- If the browser's storage is full, the page says that it couldn't save. "New chart" can then lose
  the open chart, since one that's set aside may last only until a reload.
- The key can't be reworded, and it can be copied while a figure is left out.
- The table shows a share of 0.004% as 0.00%.
- The note doesn't name a small figure that won its square in the sharing.
- The widths of unusual characters are guessed. Greek and Cyrillic get more room than they need, and
  a script that Helvetica and Arial lack may get too little.
- Right-to-left text isn't supported.

## For its next programmer

The code is in site/src. The form is a Draft (draft.stet), which is read as a Brief. search.stet
makes a Trial of each unit or rectangle and ranks them, and drawing.stet lays one out for the screen
and the file. desk.stet holds the page's state, and app.stet puts the views together. Start with
promises.stet to see what's proved of a chart.

Each .tests file is named for the module or the subject that it tests, and their shared helpers are
in site/src/helpers.

- **Files are proofread.** For generated figures, wholes and spaces, svg_file.tests reads each
  chart's file back, counts its symbols, and works out what its key and note should say.
- **The screen has to agree.** warnings.tests proofreads the page's own download, and expects the
  picture, warnings and badges to match. It also takes the tip, and counts what that gained.
- **Plain models** give the expected answers for the ranking (search.tests), the squares
  (apportion.tests), pastes (pasting_model.tests and line_breaks_model.tests), earlier charts in two
  tabs (masthead.tests) and wrapping (typeset.tests). Keep each apart from the code that it checks.
- **Overlaps** are looked for by drawing.tests, in every grid of every chart and at each depth
  that's offered. It goes by the page's own widths for letters, and results.tests compares those
  with Chromium's, for the common Latin, Greek and Cyrillic ones.
- **Two scripts** run the built page in Chromium. `test/undo.py` mixes random edits with every route
  to Undo and Redo, and `test/contrast.py` measures the page's pixels with forced colors emulated.
- **Planted mistakes** show that the tests are enough. `slow/plant_mistakes.py` puts each mistake of
  slow/mistakes.txt into a copy of the project, and expects a test to fail. It takes half an hour,
  so the gate leaves it out. Run it after changing a view, the file or their tests.

### Stet's parts

The page uses the starter's look, data_table, sortable, undo, icons, tabs, menus, toasts and
tooltips. From shortcuts it takes just the names of keys, since its listener leaves Ctrl+Z to a
text field. It leaves out dialog, since a change can be undone and a chart is set aside, and panes,
since the form has one useful width and goes above the results on a phone. The charts' symbols
aren't from icons, whose line drawings can't be cut in half or written to a file.
