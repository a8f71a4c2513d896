// The chosen chart, shown large inside the space that it has to fit.
import ./desk
import ./drawing { Drawing }
import ./lengths
import ./phrases
import ./picture { Picture }
import ./story
import ./trial { Trial }

pub view Preview(chart: Trial, drawn: Drawing) {
  space = chart.brief.space

  <figure class="preview">
    <div class="measured" style.--shape={F64(space.width) / F64(space.depth)}>
      <div class="ruler across"><span>{lengths.write(space.width)}</span></div>
      <Picture
        drawn={drawn}
        depth={space.depth}
        class="paper"
        role="img"
        aria-label={describe(chart)}
      />
      <div class="ruler down"><span>{lengths.write(space.depth)}</span></div>
    </div>
    <figcaption><GridSelect chart={chart}/></figcaption>
  </figure>
}

view GridSelect(chart: Trial) {
  <label class="inline">
    "Grid"
    <select
      value={chart.find_layout(desk.draft.picked_shape)}
      on.change={desk.apply(:shape(chart.layouts[value].grid.shape()))}
    >
      for i, layout in chart.layouts key i {
        <option value={i}>{phrases.layout_name(layout)}</option>
      }
    </select>
  </label>
}

fn describe(chart: Trial) -> Text {
  counts = chart.tally.rows.map(row => "{row.label}: {story.count(chart.scale, row.halves)}.")
  "{chart.brief.story.key(chart.scale)}. {counts.join(" ")}"
}
