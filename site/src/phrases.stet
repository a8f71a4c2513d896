// How the page names trials and layouts, and writes the changes that rounding makes.
import ./change { Change }
import ./lengths
import ./trial { Layout, Trial }

pub fn title(tried: Trial) -> Text {
  match tried.choice {
    :unit(unit) => "1 = {tried.brief.story.write(unit)}"
    :rectangle(squares) => "{squares.across} × {squares.down}"
  }
}

pub fn layout_name(layout: Layout) -> Text {
  shape = layout.grid.shape()
  "{shape.per_line} across, labels {shape.labels.name}, {lengths.write(layout.size)} tall"
}

// Returns a short phrase for each kind of flaw that the trial has.
pub fn flaw_summary(tried: Trial) -> List<Text> {
  vanished = tried.vanished_count()
  alike = tried.flaws.sum(flaw => if flaw is :look_equal(group) { group.size } else { 0 })
  uneven = tried.flaws.sum(flaw => if flaw is :look_unequal(group) { group.size } else { 0 })
  var parts = List<Text>()
  if vanished > 0 { parts.push(vanished.with_noun("vanishes", "vanish")) }
  if alike > 0 { parts.push("{alike} look equal") }
  if uneven > 0 { parts.push("{uneven} look unequal") }
  parts
}

// Says what the first trial would do better than the second.
pub fn gain(better: Trial, in_use: Trial) -> Text {
  saved = in_use.vanished_count() - better.vanished_count()
  if saved > 0 { return "bring back {saved.with_noun("lost figure")}" }
  worst = percent(better.worst_change)
  if worst == percent(in_use.worst_change) {
    "tell more values apart"
  } else {
    "cut the worst change to {worst}"
  }
}

// A change that's tiny is never written as no change at all.
pub fn percent(change: Change) -> Text {
  if change.is_zero() { return "0%" }
  tenths = change.tenths()
  if tenths == 0 { "<0.1%" } else { "{tenths / 10}.{tenths % 10}%" }
}

test percent {
  Change { drawn: 10_000, exact: 10_000 } => "0%"
  Change { drawn: 10_004, exact: 10_000 } => "<0.1%"
  Change { drawn: 10_005, exact: 10_000 } => "0.1%"
  Change { drawn: 8766, exact: 10_000 }   => "12.3%"
}
