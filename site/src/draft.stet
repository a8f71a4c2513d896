// The form as it's been typed, mistakes and all, and how it's read as a brief.
import json { Json }
import unicode
import ./amounts { Signs }
import ./grid { Shape, Space }
import ./inks { Ink }
import ./lengths
import ./story { Story }
import ./symbols { Symbol }
import ./tally { Figure, Figures }
import ./trial { Brief, Kind }

pub data Entry { key id: Int, label: Text = "", value: Text = "" }

pub data Draft {
  entries: List<Entry>,
  headline: Text = "",
  noun: Text = "",
  source: Text = "",
  width: Text = "100 mm",
  depth: Text = "80 mm",
  smallest: Text = "4 mm",
  allows_halves: Bool = true,
  kind: Kind = :rows,
  symbol: Symbol = :person,
  ink: Ink = :red,
  // The trial and the grid that the designer has chosen in place of the best ones.
  picked_id: Int? = none,
  picked_shape: Shape? = none,
}

pub Draft is Json

// An entry that has been begun, but can't be charted as it is.
pub data LeftOut { key id: Int, name: Text, advice: Text }

pub data Readings {
  figures: List<Figure> = [],
  signs: Signs = Signs {},
  left_out: List<LeftOut> = [],
}

pub fn Entry.is_blank(self) -> Bool { @label.is_blank() and @value.is_blank() }

pub fn Draft.readings(self) -> Readings {
  // Every entry that has anything in it is either charted or reported.
  claim result.figures.size + result.left_out.size == @entries.count(entry => not entry.is_blank())

  var readings = Readings {}
  for i, entry in @entries {
    if entry.is_blank() { continue }
    label = tidy(entry.label)
    readings.add(entry, if label.is_empty() { "Figure {i + 1}" } else { label })
  }

  readings
}

// A sign such as "£" only has to be typed once, but two different ones can't share a chart.
fn Readings.add(edit self, entry: Entry, name: Str) {
  reading = amounts.parse(entry.value) catch misread {
    @left_out.push(LeftOut { id: entry.id, name, advice: misread.advice })
    return
  }

  unsigned = Signs {}
  if @signs == unsigned { @signs = reading.signs }
  if reading.signs == @signs or reading.signs == unsigned {
    @figures.push(Figure { label: name, value: reading.amount })
  } else {
    advice = "An earlier value is in {@signs.before}{@signs.after}, so use that here too."
    @left_out.push(LeftOut { id: entry.id, name, advice })
  }
}

fn tidy(text: Str) -> Text { unicode.words(text).join(" ") }

pub fn Draft.space(self) -> Space? {
  Space {
    width: try lengths.parse(@width),
    depth: try lengths.parse(@depth),
    smallest: try lengths.parse(@smallest),
  }
}

// Returns none until the space can be read, and some figure is above zero.
pub fn Draft.brief(self) -> Brief? {
  claim (result is none) == (@space() is none or @readings().figures.all(it => it.value == 0))
  claim if result is some(brief) {
    brief.story.figures == @readings().figures
      and brief.space == @space()
      and brief.kind == @kind
      and brief.allows_halves == @allows_halves
  }

  readings = @readings()
  story = Story {
    figures: try Figures.of(readings.figures),
    signs: readings.signs,
    headline: tidy(@headline),
    noun: tidy(@noun),
    source: tidy(@source),
  }

  symbol = if @kind == :hundred { Symbol.square } else { @symbol }
  Brief { story, space: try @space(), kind: @kind, allows_halves: @allows_halves, symbol }
}

pub fn numbered(pairs: [(Str, Str)]) -> List<Entry> {
  List.filled_by(pairs.size, id => Entry { id, label: pairs[id].0, value: pairs[id].1 })
}
