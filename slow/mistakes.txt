# Mistakes for plant_mistakes.py to plant. Each has the file in site/src that it goes in, the tests
# that have to catch it, and what goes wrong. Then come the right text and the wrong text.

copy_panel.stet, warnings.tests: only the first warning is shown
- for i, flaw in chart.flaws key i {
+ for i, flaw in chart.flaws[..min(chart.flaws.size, 1)] key i {

copy_panel.stet, warnings.tests: only the first three warnings are shown
- for i, flaw in chart.flaws key i {
+ for i, flaw in chart.flaws[..min(chart.flaws.size, 3)] key i {

copy_panel.stet, warnings.tests: equal values that look unequal get no warning
- for i, flaw in chart.flaws key i {
+ for i, flaw in chart.flaws.filter(it => it is not :look_unequal(_)) key i {

copy_panel.stet, warnings.tests: a chart in which something vanishes is called all clear
- if chart.flaws.is_empty() and
+ if chart.flaws.all(flaw => flaw is :vanishes(_)) and

copy_panel.stet, warnings.tests: a hundred squares are said to need no note
- if chart.note.is_empty() {
+ if chart.note.is_empty() or chart.scale is :hundredths(_) {

copy_panel.stet, warnings.tests: the key to copy is the best chart's, and not the chosen one's
- story.key(chart.scale)
+ story.key(desk.ranked[0].scale)

copy_panel.stet, warnings.tests: the note to copy is the best chart's
- text={chart.note}
+ text={desk.ranked[0].note}

results.stet, warnings.tests: the chart that's drawn and downloaded is always red
- , desk.draft.ink)
+ , :red)

results.stet, preview.tests: the download ignores the chosen grid
- <CopyPanel chart={chart} drawn={@drawn}/>
+ <CopyPanel chart={chart} drawn={Drawing(chart, chart.layouts[0], desk.draft.ink)}/>

results.stet, copy_panel.tests: only the first entry that's left out is reported
- for entry in desk.left_out {
+ for entry in desk.left_out[..min(desk.left_out.size, 1)] {

preview.stet, warnings.tests: a screen reader is told half of each count
- story.count(chart.scale, row.halves)
+ story.count(chart.scale, row.places())

preview.stet, preview.tests: the list of grids doesn't show which one is in use
- value={chart.find_layout(desk.draft.picked_shape)}
+ value={chart.find_layout(none)}

picture.stet, warnings.tests: the screen shows no more than 100 symbols
- for i, mark in marks key i {
+ for i, mark in marks[..min(marks.size, 100)] key i {

picture.stet, warnings.tests: the screen loses the words after the twentieth line
- for i, line in drawn.words.lines key i {
+ for i, line in drawn.words.lines[..min(drawn.words.lines.size, 20)] key i {

picture.stet, warnings.tests: the screen's key and legend are all in one color
- marks={drawn.words.samples}
+ marks={drawn.words.samples.map(mark => Mark { ..mark, row: 0 })}

picture.stet, preview.tests: the screen's picture is cut off at half its depth
- {points(depth)}"
+ {points(depth / 2)}"

shortlist.stet, shortlist.tests: each of the best three has the best one's badges
- <FlawBadges tried={tried}/>
+ <FlawBadges tried={desk.ranked[0]}/>

shortlist.stet, warnings.tests: only a chart's first badge is shown
- in phrases.flaw_summary(tried) {
+ in phrases.flaw_summary(tried)[..min(phrases.flaw_summary(tried).size, 1)] {

shortlist.stet, shortlist.tests: the best three are drawn in their worst grids
- Drawing(tried, tried.layouts[0],
+ Drawing(tried, tried.layouts[tried.layouts.size - 1],

shortlist.stet, shortlist.tests: the best three give the smallest size, and not their own
- lengths.write(tried.layouts[0].size)
+ lengths.write(tried.brief.space.smallest)

phrases.stet, warnings.tests: a badge counts groups that look unequal, and not figures
- :look_unequal(group) { group.size }
+ :look_unequal(group) { min(group.size, 1) }

phrases.stet, tried_table.tests: the tip never says that a lost figure would come back
- if saved > 0 {
+ if saved > 12 {

phrases.stet, preview.tests: a grid's name gives the wrong number across
- "{shape.per_line} across
+ "{shape.per_line + 1} across

tried_table.stet, tried_table.tests: the table counts a half symbol as a whole one
- tally.write_halves(tried.tally.total_halves())
+ tally.write_halves(2 * tried.tally.rows.sum(row => row.places()))

tried_table.stet, tried_table.tests: an offer of more depth doesn't pick its chart
- use(:make_room(tried.id(), depth))
+ use(:typed(:depth, lengths.write(depth)))

change_tables.stet, warnings.tests: the comparisons stop after twenty
- Query { page_size: 100 }
+ Query { page_size: 20 }

svg_file.stet, svg_file.tests: the file has no note or source
- drawn.words.lines.map(
+ drawn.words.lines.filter(line => line.style != :note).map(

svg_file.stet, svg_file.tests: the file loses the words after the twentieth line
- drawn.words.lines.map(
+ drawn.words.lines[..min(drawn.words.lines.size, 20)].map(

svg_file.stet, svg_file.tests: the file holds no more than 99 symbols
- drawn.marks.map(
+ drawn.marks[..min(drawn.marks.size, 99)].map(

svg_file.stet, svg_file.tests: the file's symbols are all in the first figure's color
- drawn.color(mark)
+ drawn.color(Mark { ..mark, row: 0 })

svg_file.stet, svg_file.tests: the file's legend has just one patch
- drawn.words.samples.map(
+ drawn.words.samples[..min(drawn.words.samples.size, 1)].map(

svg_file.stet, svg_file.tests: the file's half symbols are whole
- outline(drawn.symbol, mark.part)
+ outline(drawn.symbol, :all)

svg_file.stet, svg_file.tests: the file is cut off above its note
- points(drawn.depth))
+ points(drawn.depth - 3000))

svg_file.stet, svg_file.tests: the file is printed at the wrong height
- height="{depth}pt"
+ height="{depth / 2.0}pt"

svg_file.stet, svg_file.tests: the file doesn't say that it's SVG
- xmlns="http://www.w3.org/2000/svg" width
+ width

svg_file.stet, svg_file.tests: the file's words aren't in the font that they were measured in
- font-family="{typeset.fonts}"
+ font-family="Verdana, {typeset.fonts}"

svg_file.stet, copy_panel.tests: a control character in a name spoils the file
- file.xml()
+ file.xml().replace("\u{fffd}", "\u{1}")

block.stet, svg_file.tests: every line of words is printed too low, on the screen and in the file
- @style.size * 19 / 20
+ @style.size * 39 / 20

drawing.stet, svg_file.tests: two of twelve figures share a color
- ink.plus(i)
+ ink.plus(i % 11)

story.stet, svg_file.tests: the note names only the first three figures that vanish
- {names(vanished)} {verb}
+ {names(vanished[..min(vanished.size, 3)])} {verb}

story.stet, svg_file.tests: the note names only the first group that looks equal
- flaws.filter_map(flaw => likeness_note(flaw))
+ flaws.filter_map(flaw => likeness_note(flaw))[..min(flaws.count(flaw => likeness_note(flaw) is not none), 1)]

story.stet, svg_file.tests: the note leaves out figures that look equal at half a symbol
- if group[0].halves > 0
+ if group[0].halves > 1

captions.stet, svg_file.tests: the printed key has twice the unit
- "= {story.worth(scale)}"
+ "= {story.worth(if scale is :units(unit, it) { :units(2 * unit, it) } else { scale })}"

captions.stet, svg_file.tests: the note is dropped if there's a source
- Block.paragraph(note, :note, room),
+ Block.paragraph(if source.is_empty() { note } else { "" }, :note, room),

typeset.stet, svg_file.tests: a very long name loses its end
- unicode.graphemes(piece).list()
+ unicode.graphemes(piece.first_bytes(max_word_letters)).list()

drawing.stet, svg_file.tests: the labels are beside the wrong rows
- words.add(band.label, 0,
+ words.add(grid.bands[grid.bands.size - 1 - i].label, 0,

grid.stet, drawing.tests: a row that wraps is measured a line too short
- @y(places - 1, size) + size
+ @y(max(places - 2, 0), size) + size

grid.stet, drawing.tests: a label above its symbols is taken to have one line
- (0, band.label.depth + mm / 2)
+ (0, min(band.label.depth, 4 * mm) + mm / 2)

losses.stet, pasting_page.tests: a paste that empties just one figure says nothing
- match count {
+ match if self == :figure and count == 1 { 0 } else { count } {

figures_form.stet, pasting_page.tests: a single blank cell empties a figure with no message
- == "insertFromPaste"
+ == "insertFromDrop"

losses.stet, pasting_page.tests: empty rows are counted among the figures that a paste removed
- if before.is_blank() { return none }
+ if before.is_blank() and not (after?.is_blank() else true) { return none }

desk.stet, masthead.tests: only "New chart" sets the open chart aside
- if change is :start_from(_) {
+ if change is :start_from(next) and next.headline.is_empty() {

masthead.stet, saved_charts.tests: an earlier chart comes back without its chosen grid
- desk.apply(:start_from(chart))
+ var opened = chart; opened.picked_shape = none; desk.apply(:start_from(opened))

masthead.stet, masthead.tests: the menu always opens its newest chart
- desk.apply(:start_from(chart))
+ desk.apply(:start_from(desk.earlier_charts[0]))

earlier.stet, earlier.tests: a chart that has only values isn't kept
- entry => entry.is_blank()
+ entry => entry.label.is_blank()

picture.stet, warnings.tests: the screen leaves out the pale symbols
- marks={drawn.marks}
+ marks={drawn.marks.filter(mark => not mark.is_pale)}

svg_file.stet, svg_file.tests: the file's pale symbols are in ink
- drawn.color(mark)
+ drawn.color(Mark { ..mark, is_pale: false })

drawing.stet, svg_file.tests: a pale half is drawn over the half in ink, and not beside it
- part: :right,
+ part: :left,

captions.stet, svg_file.tests: the rest's patch in the legend isn't pale
- is_pale: figure.role == :rest
+ is_pale: figure.role == :whole

tally.stet, warnings.tests: the pale symbols aren't in a chart's number of symbols
- @runs.sum(run => run.halves())
+ @runs.sum(run => run.ink)

whole.stet, svg_file.tests: the whole is misspelled inside a sentence
- whole_name.lower_ascii()
+ whole_name.upper_ascii()

search.stet, search.tests: the limit of a thousand symbols counts the whole only once
- whole.value * values.size
+ whole.value * min(values.size, 1)

figures_form.stet, pasting_page.tests: a new list keeps the unit that was chosen for the old one
- :new_list(pasted.entries)
+ :pasted(pasted.entries)

examples.stet, whole.tests: a new chart keeps the last one's name for the rest
- rest_name: "",
+ rest_name: last.rest_name,

apportion.stet, apportion.tests: of two equal values, the earlier gives a square
- values[i] <= values[giver]
+ values[i] < values[giver]

story.stet, svg_file.tests: the note says that a giver was given a square
- row => row.was_given_a_square()
+ row => row.gained != 0

story.stet, one_each.tests: the note names a small figure that won its square in the sharing
- row => row.was_given_a_square()
+ row => row.halves == 2 and scale.change(row).fraction() > 0.0

space_form.stet, one_each.tests: the switch for one square each shows whether halves are allowed
- is_on={desk.draft.gives_one_each}
+ is_on={desk.draft.allows_halves}

examples.stet, one_each.tests: a new chart forgets to give one square each
- out_of: "",
+ out_of: "", gives_one_each: false,

change_tables.stet, one_each.tests: the change to a figure that was given a square is cut off
- letters={@letters}
+ letters={min(@letters, 7)}

browser_undo.stet, desk.tests: Ctrl+Y doesn't redo
- "mod+shift+z" or "mod+y" =>
+ "mod+shift+z" =>

search.stet, search.tests: the tip offers the largest unit at its depth, and not the best
- panic("it has a depth"), score(tried))
+ panic("it has a depth"), -tried.id())

desk.stet, line_breaks_model.tests: an earlier chart's names keep their line breaks
- json.try_decode<Earlier>(text)?.with_one_line_names()
+ json.try_decode<Earlier>(text)

figures_form.stet, pasting_page.tests: the cursor goes to the start of a name that's pasted into
- name_field(entry), text)
+ name_field(entry), text[..0])

figures_form.stet, pasting_page.tests: a paste that removes figures doesn't mention erased names
- for message in pasted.messages {
+ for message in pasted.messages[..min(pasted.messages.size, 1)] {

pasting.stet, pasting_page.tests: a single blank cell erases a name with no message
- .over(entry)) is none {
+ .over(entry)) != :figure {
