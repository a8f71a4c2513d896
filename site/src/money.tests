// How sums of money are written, on the page and in the file.
import test_tabs { BrowserTab, css }
import ./amounts
import ./change_lines
import ./draft { Draft, Entry }
import ./drawing { Drawing }
import ./phrases
import ./search
import ./trial { Kind }
import ./helpers/driving { enter, houses_form, open_chart, open_draft, with_letters }
import ./helpers/reading { chart_words, download, key, table_rows, warnings }

const pints: List<(Str, Str)> = [
  ("London", "£6.50"), ("Leeds", "£4.80"), ("York", "£5.00"), ("Hull", "£3.90"),
]

fn printed_values(tab: BrowserTab) -> List<Text> {
  tab.texts(css(".preview text[font-weight='700']"))
}

test "prices keep their pence in the chart, the file, the key and the tables" with test_tabs {
  tab = open_chart(houses_form, pints)
  tab.click("Use 1 = £0.50")
  expect key(tab) == "Each symbol = £0.50" and chart_words(tab)[0] == "= £0.50"
  expect printed_values(tab) == ["£6.50", "£4.80", "£5.00", "£3.90"]
  svg = download(tab)
  expect chart_words(tab).all(words => svg.contains(">{words}</text>"))
  expect table_rows(tab, "figures") == [
    "London | £6.50 | 13 | £6.50 | 0%",
    "Leeds | £4.80 | 9½ | £4.75 | −1.0%",
    "York | £5.00 | 10 | £5 | 0%",
    "Hull | £3.90 | 8 | £4 | +2.6%",
  ]
}

test "a whole unit has no pence, though a whole price in a warning does" with test_tabs {
  tab = open_chart(houses_form, pints)
  tab.click("Use 1 = £1")
  expect key(tab) == "Each symbol = £1"
  expect warnings(tab) == ["Leeds and York look equal: £4.80 and £5.00 each get 5 symbols."]
}

test "the best three and the tip about more room keep their pence" with test_tabs {
  tab = open_chart(houses_form, pints)
  tab.type("Depth", "35")
  expect tab.texts(css(".candidate strong")) == ["1 = £0.50", "1 = £1", "1 = £2"]
  expect tab.has_text(css(".tip"), "With more room, 1 = £0.20 would")
}

test "whole prices have no cents, though what they look like may" with test_tabs {
  tab = open_chart(houses_form, [("A", "$12"), ("B", "$7")])
  tab.click("Use 1 = $5")
  expect printed_values(tab) == ["$12", "$7"]
  expect table_rows(tab, "figures")
    == ["A | $12 | 2½ | $12.50 | +4.2%", "B | $7 | 1½ | $7.50 | +7.1%"]
}

test "third decimals, short forms, percentages and plain numbers are kept" with test_tabs {
  tab = open_draft(houses_form)
  for (first, second, printed) in [
    ("£1.459", "£1.5", "£1.459 £1.50"),
    ("£1.2m", "£850,000", "£1.2m £850,000"),
    ("£1.2m", "£850,000.5", "£1.2m £850,000.50"),
    ("6.50", "5", "6.5 5"),
    ("6.50%", "5%", "6.5% 5%"),
  ] {
    enter(tab, with_letters([first, second]))
    expect printed_values(tab).join(" ") == printed
  }
}

test "a hundred squares' total and legend keep their cents" with test_tabs {
  tab = open_chart(houses_form, [("A", "€12.50"), ("B", "€37")])
  tab.click("Hundred squares")
  expect key(tab) == "Each square = 1% of €49.50"
  expect printed_values(tab) == ["€12.50", "€37.00"]
  expect table_rows(tab, "figures")
    == ["A | 25.25% | 25 | 25% | −1.0%", "B | 74.75% | 75 | 75% | +0.3%"]
}

// Expects the text to show just these sums. One that's written in full has the decimals that it
// needs, but two in place of one, and `if_integer` in place of none.
fn expect_sums(text: Str, sign: Str, sums: [Int], if_integer: Int) {
  words = text.words().list().filter(word => word.starts_with(sign))
  shown = words.map(word => "{word.utf8_lossy().trim_end_chars(ascii_set(",."))}")
  expect shown.map(sum => Int(amounts.parse(sum).amount)) == sums
  for i, sum in shown {
    is_short = sum.ends_with("m") or sum.ends_with("n")
    decimals = if sums[i] % 1000 == 0 { if_integer } else if sums[i] % 10 == 0 { 2 } else { 3 }
    expect is_short or (sum.cut('.').1 else "").size == decimals
  }
}

// A price is some number of these, so that one chart mixes sizes and precisions.
table Step             | thousandths: Int {
  mills                | 1
  cents                | 10
  dimes                | 100
  ones                 | 1000
  hundred_thousands    | 100_000_000
  too_exact_to_shorten | 1_234_567_500
}

type Prices = List<(u8, Step)> where 1 <= it.size <= 4

test "every sum that's shown is the true one, with a price's decimals" (
  prices: Prices,
  kind: Kind,
) {
  set_time_limit(120s)
  sign = each("$", "£", "€", "¥", "₹")
  values = prices.map(((count, step)) => Int(count) * step.thousandths)
  entries = List.filled_by(values.size, id => Entry {
    id,
    value: "{sign}{values[id] / 1000}.{(values[id] % 1000).zero_pad(3)}",
  })

  brief = Draft { entries, kind, width: "1000", depth: "1000" }.brief() else return
  if_integer_figure = if values.all(value => value % 1000 == 0) { 0 } else { 2 }
  for tried in search.try_all(brief) {
    worth = if kind == :rows { tried.id() } else { values.sum() }
    expect_sums(brief.story.key(tried.scale), sign, [worth], 0)
    printed = Drawing(tried, tried.layouts[0], :red).words.lines.map(line => line.text)
    expect_sums(printed[0], sign, [worth], 0)
    expect_sums(printed[1..].join(" "), sign, values, if_integer_figure)
    for flaw in tried.flaws {
      named: List<Int> = match flaw {
        :vanishes(row) => [row.value]
        :look_equal(group) => group.map(row => Int(row.value))
        :look_unequal(group) => [group[0].value]
      }

      expect_sums(brief.story.warning(tried.scale, flaw), sign, named, if_integer_figure)
    }

    if kind == :hundred { continue }
    expect_sums(phrases.title(tried), sign, [worth], 0)
    for i, line in change_lines.of_figures(tried) {
      expect_sums(line.truth, sign, [values[i]], if_integer_figure)
      expect_sums(line.drawn, sign, [(tried.tally.rows[i].halves * worth).ceil_div(2)], 0)
    }
  }
}
