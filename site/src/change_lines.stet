// The lines of the tables that show what rounding does to each figure and each comparison.
import fields
import ./change { Change }
import ./scale { Comparison }
import ./story { Story }
import ./tally { Row }
import ./trial { Trial }
import ./whole { mid_sentence }

// `change` is none if a figure has vanished. The tables sort by `severity`.
pub data ChangeLine {
  id: Int,
  subject: Text,
  truth: Text,
  symbols: Text = "",
  drawn: Text,
  change: Change?,
  severity: F64,
}

pub ChangeLine is fields.Fields

pub fn of_figures(chart: Trial) -> List<ChangeLine> {
  List.filled_by(chart.tally.rows.size, id => figure_line(id, chart, chart.tally.rows[id]))
}

fn figure_line(id: Int, chart: Trial, row: Row) -> ChangeLine {
  story = chart.brief.story
  (truth, drawn) = match chart.scale {
    :units(unit, _) => (story.write_figure(row.value), write_half_of(story, row.halves * unit))
    :hundredths(total) =>
      ("{(F64(row.value) * 100.0 / F64(total)).to_fixed(2)}%", "{row.places()}%")
  }

  change: Change? = if row.value > 0 and row.halves == 0 { none } else { chart.scale.change(row) }
  symbols = tally.write_halves(row.halves)
  ChangeLine { id, subject: row.label, truth, symbols, drawn, change, severity: severity(change) }
}

// Half of a unit such as 0.025 has one more decimal place than an amount can hold.
fn write_half_of(story: Story, amount: Int) -> Text {
  half = story.write(amount.ceil_div(2))
  if amount % 2 == 0 { half } else { "about {half}" }
}

pub fn of_comparisons(chart: Trial) -> List<ChangeLine> {
  pairs = scale.comparisons(chart.tally.rows)
  List.filled_by(pairs.size, id => comparison_line(id, pairs[id]))
}

fn comparison_line(id: Int, pair: Comparison) -> ChangeLine {
  ChangeLine {
    id,
    subject: "{pair.larger.label} to {mid_sentence(pair.smaller)}",
    truth: times(pair.true_ratio()),
    drawn: pair.drawn_ratio().map(ratio => times(ratio)) else "–",
    change: pair.change(),
    severity: severity(pair.change()),
  }
}

fn times(ratio: F64) -> Text { "{ratio.to_fixed(2).with_commas()}×" }

fn severity(change: Change?) -> F64 { change?.fraction().abs() else F64.max_value() }
