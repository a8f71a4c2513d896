// What the designer has to know about the chosen chart, and the words to print with it.
import icons { Icon }
import widgets/toasts
import ./amounts
import ./desk
import ./drawing { Drawing }
import ./phrases
import ./search
import ./svg_file
import ./trial { Trial }
import ./tried_table { UseButton }

pub view CopyPanel(chart: Trial, drawn: Drawing) {
  <div class="copy-panel">
    <Wording title="Key" text={chart.brief.story.key(chart.scale)}/>
    if chart.note.is_empty() {
      <p class="muted">"Nothing is rounded, so the chart needs no note."</p>
    } else {
      <Wording title="Note" text={chart.note}/>
    }
    <Warnings chart={chart}/>
    <Tip chart={chart}/>
    <button class="primary" disabled={not desk.left_out.is_empty()} on.click={download(drawn)}>
      <Icon name={icons.download}/>"Download SVG"
    </button>
  </div>
}

fn download(drawn: Drawing) {
  Files.download(Files.from_bytes("pictogram.svg", "image/svg+xml", svg_file.write(drawn)))
}

view Wording(title: Str, text: Str) {
  <div class="wording">
    <h2 class="kicker">{title}</h2>
    <button
      class="ghost small"
      aria-label="Copy the {title.lower_ascii()}"
      on.click={copy_text(text)}
    >
      <Icon name={icons.copy_icon}/>"Copy"
    </button>
    <p>{text}</p>
  </div>
}

action copy_text(text: Text) {
  queue if running

  if await Clipboard.write(text) {
    toasts.show("Copied.", kind: :success)
  } else {
    toasts.show(
      "This browser wouldn't copy it. Select the words, and copy them yourself.",
      kind: :error,
    )
  }
}

view Warnings(chart: Trial) {
  story = chart.brief.story

  <div class="warnings" role="status">
    for i, flaw in chart.flaws key i { <Warning text={story.warning(chart.scale, flaw)}/> }
    if chart.scale is :hundredths(total) and story.has_odd_percentages() {
      <Warning text="These percentages add up to {story.write(total)}, so they've been scaled to fill 100 squares.">
        if total < 100 * amounts.one {
          " "
          <button class="link" on.click={desk.apply(:out_of_100_percent)}>
            "Show them out of 100%"
          </button>
        }
      </Warning>
    }
    if chart.flaws.is_empty() and desk.left_out.is_empty() {
      <p class="all-clear">
        <Icon name={icons.check}/>"Nothing vanishes, and no two different values look equal."
      </p>
    }
  </div>
}

// The offer beats every chart that fits, and is described by what it gains over the one in use.
view Tip(chart: Trial) {
  best = desk.ranked.first() else return
  better = search.next_better(desk.trials, best) else return

  <p class="tip">
    "With more room, {phrases.title(better)} would {phrases.gain(better, chart)}. "
    <UseButton tried={better}/>
  </p>
}

pub view Warning(text: Str, children: view() = view() {}) {
  <p class="caution"><Icon name={icons.triangle_alert}/><span>{text} children()</span></p>
}
