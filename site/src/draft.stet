// The form as it's been typed, mistakes and all, and how it's read as a brief.
import json { Json }
import unicode
import ./amounts { Amount, Signs }
import ./grid { Shape, Space }
import ./inks { Ink }
import ./lengths
import ./line_breaks { on_one_line }
import ./story { Story }
import ./symbols { Symbol }
import ./tally { Figure, Figures }
import ./trial { Brief, Kind }
import ./whole

pub data Entry { key id: Int, label: Text = "", value: Text = "" }

pub data Draft {
  entries: List<Entry>,
  out_of: Text = "",
  rest_name: Text = "",
  headline: Text = "",
  noun: Text = "",
  source: Text = "",
  width: Text = "100 mm",
  depth: Text = "80 mm",
  smallest: Text = "4 mm",
  allows_halves: Bool = true,
  gives_one_each: Bool = false,
  kind: Kind = :rows,
  symbol: Symbol = :person,
  ink: Ink = :red,
  // The trial and the grid that the designer has chosen in place of the best ones.
  picked_id: Int? = none,
  picked_shape: Shape? = none,
}

pub Draft is Json

// An entry that has been begun, but can't be charted as it is.
pub data LeftOut { key id: Int, name: Text, advice: Text }

pub type OutOf = blank | whole(Amount) | refused(advice: Text)

pub data Readings {
  figures: List<Figure> = [],
  out_of: OutOf = :blank,
  signs: Signs = Signs {},
  left_out: List<LeftOut> = [],
}

pub fn Entry.is_blank(self) -> Bool { @label.is_blank() and @value.is_blank() }

// A chart that an older page saved may have line breaks in its names.
pub fn Draft.with_one_line_names(self) -> Draft {
  Draft {
    ..self,
    entries: @entries.map(entry => Entry { ..entry, label: on_one_line(entry.label) }),
  }
}

// Chooses a trial, or with none the best one. A grid belongs to its trial, so that's forgotten.
pub fn Draft.pick(edit self, trial_id: Int?) {
  @picked_id = trial_id
  @picked_shape = none
}

pub fn Draft.readings(self) -> Readings {
  // Every entry that has anything in it is either charted or reported.
  claim result.figures.size + result.left_out.size == @entries.count(entry => not entry.is_blank())
  claim every figure in result.figures { figure.role == :typed }

  // A whole is never ignored, and never taken if it doesn't suit the figures.
  claim (result.out_of is :blank) == not @has_whole()
  claim if result.out_of is :whole(amount) {
    whole.suits(amount, result.figures, result.signs, @kind)
  }

  var readings = Readings {}
  for i, entry in @entries {
    if entry.is_blank() { continue }
    label = tidy(entry.label)
    readings.add(entry, if label.is_empty() { "Figure {i + 1}" } else { label })
  }

  if @has_whole() { readings.add_whole(@out_of, @kind) }
  readings
}

pub fn Draft.has_whole(self) -> Bool { not tidy(@out_of).is_empty() }

fn Readings.add(edit self, entry: Entry, name: Str) {
  value = @read(entry.value) catch unread {
    @left_out.push(LeftOut { id: entry.id, name, advice: unread.advice })
    return
  }

  @figures.push(Figure { label: name, value })
}

fn Readings.add_whole(edit self, typed: Str, kind: Kind) {
  amount = @read(typed) catch unread {
    @out_of = :refused(unread.advice)
    return
  }

  objections = whole.objections(amount, @figures, @signs, kind)
  @out_of = if objections.is_empty() { :whole(amount) } else { :refused(objections.join(" ")) }
}

type Unread { advice: Text }

// A sign such as "£" only has to be typed once, but two different ones can't share a chart.
fn Readings.read(edit self, typed: Str) -> Amount {
  reading = amounts.parse(typed) catch misread { fail Unread { advice: misread.advice } }
  unsigned = Signs {}
  if @signs == unsigned { @signs = reading.signs }
  if reading.signs != @signs and reading.signs != unsigned {
    fail Unread {
      advice: "An earlier value is in {@signs.before}{@signs.after}, so use that here too.",
    }
  }

  reading.amount
}

fn tidy(text: Str) -> Text { unicode.words(text).join(" ") }

pub fn Draft.space(self) -> Space? {
  Space {
    width: try lengths.parse(@width),
    depth: try lengths.parse(@depth),
    smallest: try lengths.parse(@smallest),
  }
}

// Returns none until the space can be read, some figure is above zero, and any whole suits them.
pub fn Draft.brief(self) -> Brief? {
  spec typed = @readings().figures
  claim (result is none)
    == (@space() is none or typed.all(it => it.value == 0) or @readings().out_of is :refused(_))
  claim if result is some(brief) {
    brief.space == @space()
      and brief.kind == @kind
      and brief.allows_halves == @allows_halves
      and brief.gives_one_each == @gives_one_each
  }

  // The figures are just those that were typed, and in a hundred squares, any rest of the whole.
  claim if result is some(brief) {
    figures = brief.story.drawn_figures()
    if @kind == :hundred
        and @readings().out_of is :whole(amount)
        and typed.sum(it => it.value) < amount {
      figures.size == typed.size + 1
        and figures[..typed.size] == typed
        and figures[typed.size].role == :rest
        and figures.sum(it => it.value) == amount
    } else {
      figures == typed
    }
  }

  // Rows are out of the whole that was typed, if one was.
  claim if result is some(brief) and @kind == :rows {
    if @readings().out_of is :whole(amount) {
      brief.story.whole()?.value == amount
    } else {
      brief.story.whole() is none
    }
  }

  readings = @readings()
  figures = try Figures.of(readings.figures)
  rest_or_whole: Figure? = match readings.out_of {
    :blank => none
    :whole(amount) => whole.as_figure(amount, figures, @kind, tidy(@rest_name))
    :refused(_) => return none
  }

  story = Story {
    figures,
    rest_or_whole,
    signs: readings.signs,
    headline: tidy(@headline),
    noun: tidy(@noun),
    source: tidy(@source),
  }

  Brief {
    story,
    space: try @space(),
    kind: @kind,
    allows_halves: @allows_halves,
    gives_one_each: @gives_one_each,
    symbol: if @kind == :hundred { :square } else { @symbol },
  }
}

pub fn numbered(pairs: [(Str, Str)]) -> List<Entry> {
  List.filled_by(pairs.size, id => Entry { id, label: pairs[id].0, value: pairs[id].1 })
}
