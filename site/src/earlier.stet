// The charts that were set aside when another was begun or opened.
import json { Json }
import ./draft { Draft, Entry }
import ./examples { Example }

const max_charts = 10

// The newest is first.
pub type Earlier { pub readonly charts: List<Draft> = [] }

pub Earlier is Json

pub fn Earlier.new() -> Earlier { Earlier {} }

pub fn Earlier.with_one_line_names(self) -> Earlier {
  Earlier { charts: @charts.map(chart => chart.with_one_line_names()) }
}

pub fn Earlier.set_aside(edit self, chart: Draft) {
  spec others = (old @charts).filter(other => not are_identical(other, chart))
  claim if is_worth_keeping(chart) {
    @charts == [chart] + others[..min(others.size, 9)]
  } else {
    @charts == old @charts
  }

  // No chart is lost, except the oldest of a full list.
  claim every i, listed in old @charts {
    i >= 9 or any other in @charts { are_identical(other, listed) }
  }

  if not is_worth_keeping(chart) { return }

  // The proof follows the newest nine, which can't be pushed further than tenth place.
  spec newest = @charts[..min(@charts.size, 9)]
  spec staying = newest.filter(other => not are_identical(other, chart))
  prove @charts == newest + @charts[newest.size..]
  @charts.retain(other => not are_identical(other, chart))
  prove @charts[..staying.size] == staying
  @charts.insert(0, chart)
  @charts.truncate(max_charts)
  prove every listed in staying { @charts.has(listed) }
}

fn is_worth_keeping(chart: Draft) -> Bool {
  is_empty = chart.headline.is_blank()
    and chart.out_of.is_blank()
    and chart.rest_name.is_blank()
    and chart.entries.all(entry => entry.is_blank())
  not is_empty and not Example.all.any(example => are_identical(example.draft(), chart))
}

// An entry's id depends on the order that it was added in, which the designer can't see.
fn are_identical(a: Draft, b: Draft) -> Bool {
  // One chart takes another's place only if it has all the same figures, words and settings.
  claim if result {
    Draft { ..a, entries: b.entries } == b
      and a.entries.size == b.entries.size
      and every i, entry in a.entries {
        entry.label == b.entries[i].label and entry.value == b.entries[i].value
      }
  }

  without_ids(a) == without_ids(b)
}

fn without_ids(chart: Draft) -> Draft {
  Draft { ..chart, entries: chart.entries.map(entry => Entry { ..entry, id: 0 }) }
}

pub fn title(chart: Draft) -> Text {
  if not chart.headline.is_blank() { return chart.headline }
  chart.entries.first_where(entry => not entry.label.is_blank())?.label else "Untitled"
}
