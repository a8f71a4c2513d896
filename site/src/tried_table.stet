// Lists all that the search tried, so that the designer can overrule it or find more room.
import fields
import extra/data_table { Query, column }
import ./desk
import ./edits { Edit }
import ./lengths
import ./phrases
import ./shortlist { FlawBadges }
import ./tally
import ./trial { Trial }

data TriedLine { id: Int, title: Text, symbols: Text, worst_change: F64 }

TriedLine is fields.Fields

fn line_for(tried: Trial) -> TriedLine {
  symbols = tally.write_halves(tried.tally.total_halves())
  worst_change = tried.worst_change.fraction().abs()
  TriedLine { id: tried.id(), title: phrases.title(tried), symbols, worst_change }
}

pub view TriedTable() {
  var query = Query { page_size: 100 }
  live columns = [
    column("title", "Chart", sortable: false),
    column("symbols", "Symbols", sortable: false, numeric: true),
    column("worst_change", "Worst change"),
    column("flaws", "Flaws", has_data: false),
    column("fit", "In your space", has_data: false),
  ]
  live table = data_table.table(
    desk.trials.map(tried => line_for(tried)),
    line => "{line.id}",
    @columns,
    @query,
    on.query: @query = value,
  )

  <section id="tried">
    <h2>"Everything that was tried"</h2>
    <p class="muted">
      "The best chart is the one that loses the fewest figures, and then makes the smallest worst change to any figure or comparison that's drawn."
    </p>
    <data_table.Table table={@table} label="Charts tried">
      view cell(line, field) {
        tried = desk.trials.first_where(other => other.id() == line.id) else return
        // On a phone each row is a card, which has no headings to name its numbers.
        if field is "symbols" | "worst_change" and @table.column_for(field) is some(heading) {
          <span class="narrow-only muted">"{heading.label}: "</span>
        }
        match field {
          "worst_change" => "{phrases.percent(tried.worst_change)}"
          "flaws" => <FlawBadges tried={tried}/>
          "fit" => <UseButton tried={tried}/>
          else => "{@table.cell_text(line, field)}"
        }
      }
    </data_table.Table>
  </section>
}

// The chart is far above this table, so the page goes back up to it.
fn use(change: Edit) {
  desk.apply(change)
  Window.scroll_into_view("chosen")
}

pub view UseButton(tried: Trial) {
  title = phrases.title(tried)

  if desk.chosen?.id() == tried.id() {
    <strong>"In use"</strong>
  } else if tried.fits() {
    <button class="link" aria-label="Use {title}" on.click={use(:pick(tried.id()))}>"Use"</button>
  } else if tried.depth_to_ask_for() is some(depth) {
    offer = "Make it {lengths.write(depth)} deep"
    <button
      class="link"
      aria-label="{offer}, for {title}"
      on.click={use(:make_room(tried.id(), depth))}
    >
      {offer}
    </button>
  } else {
    <span class="muted">"Needs more width"</span>
  }
}
