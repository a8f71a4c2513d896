// The whole that the figures are part of: when it can't be one, and what's left of it.
import ./amounts { Amount, Notation, Signs }
import ./tally { Figure }
import ./trial { Kind }

// People may give several answers, so in rows the figures can add up to more than the whole.
pub spec fn suits(whole: Amount, figures: [Figure], signs: Signs, kind: Kind) -> Bool {
  (signs.after != "%" or whole == 100 * amounts.one) and match kind {
    :hundred => figures.sum(figure => figure.value) <= whole
    :rows => every figure in figures { figure.value <= whole }
  }
}

// Returns a sentence for each rule that the whole breaks.
pub fn objections(whole: Amount, figures: [Figure], signs: Signs, kind: Kind) -> List<Text> {
  claim result.is_empty() == suits(whole, figures, signs, kind)

  notation = Notation.suiting(figures.map(figure => figure.value) + [whole], signs)
  too_much = "which is more than the whole, {notation.write(whole)}."
  var found = List<Text>()
  match kind {
    :hundred => if total(figures) > whole {
      found.push("The figures add up to {notation.write(total(figures))}, {too_much}")
    }
    :rows => if figures.max_by(figure => figure.value) is some(largest) and largest.value > whole {
      found.push("{largest.label} is {notation.write_figure(largest.value)}, {too_much}")
    }
  }

  if signs.after == "%" and whole != 100 * amounts.one {
    found.push("With percentages, the whole must be 100%.")
  }

  found
}

// There's no rest if the figures make up the whole.
pub fn rest(whole: Amount, figures: [Figure], name: Str) -> Figure? {
  left = whole - total(figures)
  if left <= 0 { return none }
  label = if name.is_empty() { tally.rest_name } else { name }
  Figure { label, value: Amount(left), role: :rest }
}

fn total(figures: [Figure]) -> Int { figures.sum(figure => Int(figure.value)) }
