// Draws a chart on the page.
import ./block { Mark }
import ./drawing { Drawing }
import ./lengths { points }
import ./symbols
import ./typeset

// `depth` is how much of the page to show, which may be more than the chart fills.
pub view Picture(drawn: Drawing, depth: Int, ...svg) {
  <svg
    viewBox="0 0 {points(drawn.width)} {points(depth)}"
    font-family={typeset.fonts}
    text-rendering="geometricPrecision"
    ...
  >
    for i, line in drawn.words.lines key i {
      <text
        x={points(line.x)}
        y={points(line.baseline())}
        font-size={points(line.style.size)}
        font-weight={line.style.weight()}
        fill={line.style.color}
      >
        {line.text}
      </text>
    }
    <g class="samples"><Marks drawn={drawn} marks={drawn.words.samples}/></g>
    <g class="marks"><Marks drawn={drawn} marks={drawn.marks}/></g>
  </svg>
}

view Marks(drawn: Drawing, marks: [Mark]) {
  for i, mark in marks key i {
    <path
      d={symbols.outline(drawn.symbol, mark.part)}
      fill={drawn.color(mark)}
      transform="translate({points(mark.x)} {points(mark.y)}) scale({mark.scale()})"
    />
  }
}
