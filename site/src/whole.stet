// The whole that the figures are out of. Once "Out of" has been read and found to suit them, it's
// one more figure, which is counted, ranked and owned up to after the others:
//
// - In a hundred squares that figure is the rest, and its squares are pale.
// - In rows it's the whole itself. That isn't drawn, but pale symbols make every row as long as it.
import ./amounts { Amount, Notation, Signs }
import ./tally { Figure, Row, total }
import ./trial { Kind }

pub const rest_name = "The rest"
const whole_name = "The whole"

// People may give several answers, so in rows the figures can add up to more than the whole.
pub spec fn suits(whole: Amount, figures: [Figure], signs: Signs, kind: Kind) -> Bool {
  (signs.after != "%" or whole == 100 * amounts.one) and match kind {
    :hundred => figures.sum(figure => figure.value) <= whole
    :rows => every figure in figures { figure.value <= whole }
  }
}

// Returns a sentence for each rule that the whole breaks.
pub fn objections(whole: Amount, figures: [Figure], signs: Signs, kind: Kind) -> List<Text> {
  claim result.is_empty() == suits(whole, figures, signs, kind)

  notation = Notation.suiting(figures.map(figure => figure.value) + [whole], signs)
  too_much = "which is more than the whole, {notation.write(whole)}."
  var found = List<Text>()
  match kind {
    :hundred => if total(figures) > whole {
      found.push("The figures add up to {notation.write(total(figures))}, {too_much}")
    }
    :rows => if figures.max_by(figure => figure.value) is some(largest) and largest.value > whole {
      found.push("{largest.label} is {notation.write_figure(largest.value)}, {too_much}")
    }
  }

  if signs.after == "%" and whole != 100 * amounts.one {
    found.push("With percentages, the whole must be 100%.")
  }

  found
}

// There's no rest if the figures make up the whole. `chosen_name` is hers for the rest, if any.
pub fn as_figure(whole: Amount, figures: [Figure], kind: Kind, chosen_name: Str) -> Figure? {
  match kind {
    :rows => Figure { label: whole_name, value: whole, role: :whole }
    :hundred => {
      rest = whole - total(figures)
      if rest <= 0 { return none }
      label = if chosen_name.is_empty() { rest_name } else { chosen_name }
      Figure { label, value: Amount(rest), role: :rest }
    }
  }
}

// A name that the page gave loses its capital after the start of a sentence. Hers never change.
pub fn mid_sentence(row: Row) -> Text {
  match row.role {
    :rest if row.label == rest_name => rest_name.lower_ascii()
    :whole => whole_name.lower_ascii()
    else => row.label
  }
}
