// What the search found, or what to change if it found nothing.
import widgets/tabs
import ./change_tables { ChangeTables }
import ./copy_panel { CopyPanel, Warning }
import ./desk
import ./drawing { Drawing }
import ./lengths
import ./preview { Preview }
import ./search
import ./shortlist { Shortlist }
import ./trial { Kind, Trial }
import ./tried_table { TriedTable }

pub view Results() {
  <main id="charts">
    <tabs.Tabs
      id="kinds"
      aria-label="Kind of chart"
      items={Kind.all}
      selected={desk.draft.kind}
      on.select={desk.apply(:kind(value))}
    >
      view label(kind) { {kind.label} }
    </tabs.Tabs>
    <tabs.Panel id="kinds" class="results">
      for entry in desk.left_out {
        <Warning text="{entry.name} is left out of the chart. {entry.advice}"/>
      }
      if desk.chosen is some(chart) {
        <Shortlist/>
        <Chosen chart={chart}/>
        <ChangeTables chart={chart}/>
        <TriedTable/>
      } else {
        <NoChart/>
      }
    </tabs.Panel>
  </main>
}

view Chosen(chart: Trial) {
  live drawn =
    Drawing(chart, chart.layouts[chart.find_layout(desk.draft.picked_shape)], desk.draft.ink)

  <div id="chosen" class="chosen">
    <Preview chart={chart} drawn={@drawn}/>
    <CopyPanel chart={chart} drawn={@drawn}/>
  </div>
}

view NoChart() {
  <div class="no-chart" role="status">
    if desk.draft.space() is none {
      <h2>"How much room is there?"</h2>
      <p>"The chart needs a width, a depth and a smallest symbol."</p>
    } else if desk.whole_advice is some(advice) {
      <h2>"Check “Out of”"</h2>
      <p>{advice}</p>
    } else if desk.draft.brief() is none {
      <h2>"Start with the figures"</h2>
      <p>"Type a value that's above zero, and the charts will appear here."</p>
    } else if desk.trials.is_empty() {
      <h2>"The figures are too small to draw out of that whole"</h2>
      <p>
        "Even the largest unit would need more than {search.max_symbols.with_commas()} symbols."
      </p>
    } else if desk.trials.filter_map(tried => tried.depth_to_ask_for()).min() is some(depth) {
      <h2>"Nothing fits that space"</h2>
      <p>"Try more room, a smaller symbol or fewer words."</p>
      <button class="primary" on.click={desk.apply(:typed(:depth, lengths.write(depth)))}>
        "Make it {lengths.write(depth)} deep"
      </button>
    } else {
      <h2>"That column is too narrow"</h2>
      <p>"Try more width, a smaller symbol or shorter words."</p>
    }
  </div>
}
