// Whatever is wrong with a chart has to be said on the screen, in its note and in its file. These
// tests download the chart, proofread it, and expect the page to agree with what was counted.
import test_tabs { BrowserTab, css }
import ./helpers/driving { open_draft }
import ./helpers/printed { Printed, Shape }
import ./helpers/proofreading {
  Count, Proof, listed, looking_equal, looking_unequal, names, proofread, squeezed, vanished,
}
import ./helpers/reading { all_clear, download, expect_picture, key_and_note, warnings }
import ./helpers/samples { Job }

with test_tabs

fn number_of(halves: Int) -> Text {
  if halves == 1 { "½" } else { "{(halves / 2).with_commas()}{"½".repeat(halves % 2)}" }
}

fn symbols_in(halves: Int, word: Str) -> Text {
  if halves == 0 {
    "no {word}s"
  } else if halves <= 2 {
    "{number_of(halves)} {word}"
  } else {
    "{number_of(halves)} {word}s"
  }
}

fn warnings_for(counts: [Count], word: Str) -> List<Text> {
  var found = vanished(counts).map(it => "{it.name} vanishes: {it.written} gets no {word}s.")
  for group in looking_equal(counts) {
    values = listed(group, it => it.written)
    found.push("{names(group)} look equal: {values} each get {symbols_in(group[0].halves, word)}.")
  }

  for group in looking_unequal(counts) {
    numbers = listed(group, it => number_of(it.halves))
    found.push("{names(group)} are equal at {group[0].written}, but get {numbers} {word}s.")
  }

  found
}

fn badges_for(counts: [Count]) -> List<Text> {
  lost = vanished(counts).size
  badges = [
    "{lost} {if lost == 1 { "vanishes" } else { "vanish" }}",
    "{looking_equal(counts).sum(group => group.size)} look equal",
    "{looking_unequal(counts).sum(group => group.size)} look unequal",
  ]
  badges.filter(badge => not badge.starts_with("0"))
}

fn expect_page_agrees(tab: BrowserTab, job: Job) {
  file = printed.read(download(tab))
  Proof { key, counts, note } = proofread(file, job)
  expect_picture(tab, ".paper", file)

  word = if job.kind == :rows { "symbol" } else { "square" }
  expected = warnings_for(counts, word)
  expect warnings(tab).sorted() == expected.sorted()
  expect tab.is_visible(all_clear) == expected.is_empty()
  expect tab.texts(css("#tried tr:has(strong) .badge")) == badges_for(counts)
  if tab.count(css(".candidate[aria-pressed=true]")) > 0 {
    expect tab.texts(css(".candidate[aria-pressed=true] .badge")) == badges_for(counts)
  }

  halves = if job.kind == :rows and job.whole() is not none {
    counts[counts.size - 1].halves * (counts.size - 1)
  } else {
    counts.sum(count => count.halves)
  }

  expect tab.texts(css("#tried tr:has(strong) > :nth-child(2)")) == [number_of(halves)]
  wordings = key_and_note(tab)
  expect squeezed(wordings[0]) == if job.kind == :rows { "Eachsymbol{key}" } else { key }
  expect wordings[1..].join("") == note
  expect tab.is_visible("Nothing is rounded, so the chart needs no note.") == note.is_empty()

  spoken = counts.map(count => " {count.name}: {symbols_in(count.halves, word)}.").join("")
  expect tab.name_of(css(".paper")) == "{wordings[0]}.{spoken}"
  expect tab.texts(css("#figures tbody tr > :nth-child(3)"))
    == counts.map(it => number_of(it.halves))
  above_zero = counts.count(count => count.value > 0)
  expect tab.count(css("#comparisons .change, #comparisons .badge"))
    == above_zero * (above_zero - 1) / 2
}

// Returns the button of each chart that fits, apart from the one that's in use.
fn other_charts(tab: BrowserTab) -> List<Text> {
  tab.texts(css("#tried tr:has([aria-label^='Use ']) > :first-child")).map(title => "Use {title}")
}

test "the page owns up to every flaw of any chart" (job: Job, chart: u8, grid: u8) {
  set_time_limit(120s)
  tab = open_draft(job.draft())
  if tab.count(css(".no-chart")) > 0 { return }
  others = other_charts(tab)
  if others.get(Int(chart) % (others.size + 1)) is some(button) { tab.click(button) }
  tab.type("Grid", "{Int(grid) % tab.count(css(".preview option"))}")
  expect_page_agrees(tab, job)
}

test "twelve figures with every kind of flaw are owned up to, in each chart that fits" {
  set_time_limit(120s)
  job = samples.each_crowded_job()
  tab = open_draft(job.draft())
  expect_page_agrees(tab, job)
  for button in other_charts(tab) {
    tab.click(button)
    expect_page_agrees(tab, job)
  }
}

// What the tip can promise to improve, as it's counted in the file and shown in the table.
data Faults { lost: Int, worst_change: Text, pairs_alike: Int }

fn faults_in_use(tab: BrowserTab, job: Job) -> Faults {
  counts = proofread(printed.read(download(tab)), job).counts
  Faults {
    lost: vanished(counts).size,
    worst_change: tab.texts(css("#tried tr:has(strong) > :nth-child(3)"))[0],
    pairs_alike: counts.sum(a => counts.count(b => a.halves == b.halves and a.value > b.value)),
  }
}

fn in_percent(written: Str) -> F64 {
  if written == "<0.1%" { return 0.01 }
  written.trim_suffix("%").to_float() else panic("{written} isn't a percentage")
}

test "taking the tip does what it says, whichever chart was in use" (drawn_job: Job, chart: u8) {
  set_time_limit(120s)

  // A shallow space leaves room for a tip.
  expect_true_tip(Job { ..drawn_job, kind: :rows, depth: 255 - drawn_job.depth }, chart)
}

// Generated jobs seldom get this tip.
test "taking a tip that only tells more values apart does just that" {
  job = Job {
    first: 41,
    others: [:just_over_the_last, :of(41, :tens)],
    kind: :rows,
    allows_halves: false,
    gives_one_each: false,
    symbol: :person,
    ink: :red,
    depth: 255,
    has_words: false,
  }

  tab = open_draft(job.draft())
  expect tab.has_text(css(".tip"), "would tell more values apart.")
  in_use = other_charts(tab).size
  tab.close()
  expect_true_tip(job, in_use)
}

// `chart` is which of the other charts to use first. One past the last keeps the best.
fn expect_true_tip(job: Job, chart: Int) {
  tab = open_draft(job.draft())
  if tab.count(css(".no-chart button")) > 0 { tab.click(css(".no-chart button")) }
  if tab.count(css(".tip")) == 0 { return }
  others = other_charts(tab)
  if others.get(chart % (others.size + 1)) is some(button) { tab.click(button) }
  tip = tab.texts(css(".tip"))[0]
  before = faults_in_use(tab, job)
  tab.click(css(".tip button"))
  after = faults_in_use(tab, job)

  expect after.lost <= before.lost
  if after.lost < before.lost {
    expect tip.contains("would bring back {before.lost - after.lost} lost figure")
  } else if after.worst_change != before.worst_change {
    expect tip.contains("would cut the worst change to {after.worst_change}.")
    expect in_percent(after.worst_change) < in_percent(before.worst_change)
  } else {
    expect tip.contains("would tell more values apart.") and after.pairs_alike < before.pairs_alike
  }
}
