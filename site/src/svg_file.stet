// Writes a chart as an SVG file at its printed size, with words that can still be edited.
import markup
import ./block { Line, Mark }
import ./drawing { Drawing }
import ./lengths { points }
import ./symbols
import ./typeset

pub fn write(drawn: Drawing) -> Text {
  (width, depth) = (points(drawn.width), points(drawn.depth))
  words = drawn.words.lines.map(line => text(line))
  samples = drawn.words.samples.map(mark => path(drawn, mark))
  marks = drawn.marks.map(mark => path(drawn, mark))
  file: Html = """
    <svg xmlns="http://www.w3.org/2000/svg" width="{width}pt" height="{depth}pt" viewBox="0 0 {width} {depth}">
    <g id="words" font-family="{typeset.fonts}">{words}</g>
    <g id="key">{samples}</g>
    <g id="symbols">{marks}</g>
    </svg>
    """

  file.xml()
}

fn text(line: Line) -> Html {
  (x, y, style) = (points(line.x), points(line.baseline()), line.style)
  """
    <text x="{x}" y="{y}" font-size="{points(style.size)}" font-weight="{style.weight()}" fill="{style.color}">{line.text}</text>
    """
}

fn path(drawn: Drawing, mark: Mark) -> Html {
  outline = symbols.outline(drawn.symbol, mark.part)
  """
    <path d="{outline}" fill="{drawn.color(mark)}" transform="translate({points(mark.x)} {points(mark.y)}) scale({mark.scale()})"/>
    """
}
