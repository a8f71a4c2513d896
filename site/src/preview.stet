// The chosen chart, shown large inside the space that it has to fit.
import ./drawing { Drawing }
import ./lengths
import ./picture { Picture }
import ./story
import ./trial { Trial }

pub view Preview(chart: Trial, drawn: Drawing) {
  space = chart.brief.space

  <figure class="preview">
    <div class="measured" style.--shape={F64(space.width) / F64(space.depth)}>
      <div class="ruler across"><span>{lengths.write(space.width)}</span></div>
      <Picture
        drawn={drawn}
        depth={space.depth}
        class="paper"
        role="img"
        aria-label={describe(chart)}
      />
      <div class="ruler down"><span>{lengths.write(space.depth)}</span></div>
    </div>
  </figure>
}

fn describe(chart: Trial) -> Text {
  counts = chart.tally.rows.map(row => "{row.label}: {story.count(chart.scale, row.halves)}.")
  "{chart.brief.story.key(chart.scale)}. {counts.join(" ")}"
}
