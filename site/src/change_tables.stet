// Shows what rounding does to each figure and each comparison.
import extra/data_table { Column, Query, column }
import ./change { Change }
import ./change_lines { ChangeLine }
import ./phrases
import ./trial { Trial }

// The bars are never scaled to less than this, so that small changes look small.
const least_full_bar = 0.1

pub view ChangeTables(chart: Trial) {
  live figure_columns = [
    column("subject", "Figure", cell_class: "wrap"),
    number_column("truth", "Really"),
    number_column("symbols", if chart.scale is :hundredths(_) { "Squares" } else { "Symbols" }),
    number_column("drawn", "Looks like"),
    column("severity", "Change"),
  ]
  live pair_columns = [
    column("subject", "Comparison", cell_class: "wrap"),
    number_column("truth", "Really"),
    number_column("drawn", "Looks like"),
    column("severity", "Change"),
  ]

  <section id="figures">
    <h2>"What rounding does to each figure"</h2>
    <ChangeTable
      label="Figures"
      lines={change_lines.of_figures(chart)}
      columns={@figure_columns}
      sort=""
    />
  </section>
  <section id="comparisons">
    <h2>"What it does to each comparison"</h2>
    <p class="muted">
      "A reader sees how many times one figure goes into another. A plus means that the chart overstates that."
    </p>
    <ChangeTable
      label="Comparisons"
      lines={change_lines.of_comparisons(chart)}
      columns={@pair_columns}
      sort="-severity"
    />
  </section>
}

fn number_column(field: Str, label: Str) -> Column {
  column(field, label, sortable: false, numeric: true)
}

view ChangeTable(label: Str, lines: List<ChangeLine>, columns: [Column], sort: Str) {
  // One page holds all 78 pairs of twelve figures and one more.
  var query = Query { page_size: 100 }
  live table = data_table.table(
    lines,
    line => "{line.id}",
    columns,
    @query,
    default_sort: sort,
    on.query: @query = value,
  )
  live full_bar =
    max(lines.filter_map(line => line.change?.fraction().abs()).max() else 0.0, least_full_bar)

  // A figure that was given a square can change by any amount, and the bars still have to line up.
  live letters =
    lines.filter_map(line => line.change).map(it => signed(it).char_count()).max() else 0

  <data_table.Table
    table={@table}
    label={label}
    cards={false}
    empty="It takes two figures above zero to make a comparison."
  >
    view cell(line, field) {
      if field != "severity" {
        {@table.cell_text(line, field)}
      } else if line.change is some(change) {
        <ChangeBar change={change} full={@full_bar} letters={@letters}/>
      } else {
        <span class="badge warning">"lost"</span>
      }
    }
  </data_table.Table>
}

fn signed(change: Change) -> Text {
  fraction = change.fraction()
  sign = if fraction > 0.0 { "+" } else if fraction < 0.0 { "−" } else { "" }
  "{sign}{phrases.percent(change)}"
}

view ChangeBar(change: Change, full: F64, letters: Int) {
  fraction = change.fraction()

  <span class="change" style.--letters={letters}>
    <span class="track">
      <span
        class="bar"
        class.under={fraction < 0.0}
        style.width="{50.0 * fraction.abs() / full}%"
      ></span>
    </span>
    {signed(change)}
  </span>
}
