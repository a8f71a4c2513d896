// Helpers that the tests of the rules share.
import ../amounts { Amount }
import ../draft { Draft, Entry }
import ../inks { Ink }
import ../symbols { Symbol }
import ../tally { Figure, Figures }
import ../trial { Kind }

// Returns figures called A, B, C and so on, which have these whole values.
pub fn lettered(values: [Int]) -> Figures {
  List.filled_by(values.size, i => Figure {
    label: "{Char(u8(65 + i % 26))}",
    value: Amount(values[i] * amounts.one),
  })
}

pub fn whole_of(thousandths: Amount) -> Figure {
  Figure { label: "The whole", value: thousandths, role: :whole }
}

// A value is some number of these, so that one chart mixes sizes and precisions.
pub table Magnitude | thousandths: Int {
  ones              | 1000
  tens              | 10_000
  hundreds          | 100_000
  tenths            | 100
  mills             | 1
  trillions         | 1_000_000_000_000_000
}

// Values that follow the one before make the ties and near ties that chance seldom would.
pub type Value = of(u8, Magnitude) | just_over_the_last | same_as_the_last

pub type Values = List<Value> where it.size <= 11

// How much a whole is above the least that the figures allow.
pub type Spare = nothing | of(u8, Magnitude) | one | times(u8)

const names: List<Text> = [
  "Ayr",
  "Bath & <Wells>",
  "Cork",
  "Dún Laoghaire",
  "Ely",
  "Fife and the Kingdom's long coast",
  "Goole",
  "Hull",
  "Ilkley",
  "Jarrow",
  "Kew",
  "Llanfairpwllgwyngyllgogerychwyrndrobwll",
]

// Whatever a designer might put in the form, with at least one value above zero.
pub data Job {
  first: u8,
  others: Values,
  kind: Kind,
  allows_halves: Bool,
  gives_one_each: Bool,
  symbol: Symbol,
  ink: Ink,
  width: u8 = 0,
  depth: u8 = 0,
  smallest: u8 = 0,
  has_words: Bool,
  // It's none if "Out of" is empty.
  spare: Spare? = none,
}

// Returns the figures that are typed in, in thousandths.
pub fn Job.figures(self) -> List<Figure> {
  var values: List<Int> = [(Int(@first) + 1) * 10_000]
  for value in @others {
    last = values[values.size - 1]
    values.push(match value {
      :of(count, magnitude) => Int(count) * magnitude.thousandths
      :just_over_the_last => last + 1000
      :same_as_the_last => last
    })
  }

  List.filled_by(values.size, i => Figure { label: names[i], value: Amount(values[i]) })
}

// Returns what's typed in "Out of", which is left empty if no amount is large enough.
pub fn Job.whole(self) -> Amount? {
  values = @figures().map(figure => Int(figure.value))
  least = try Amount.of(if @kind == :hundred { values.sum() } else { try values.max() })
  Amount.of(
    least + match try @spare {
      :nothing => 0
      :of(count, magnitude) => Int(count) * magnitude.thousandths
      :one => 1000
      :times(count) => least * (Int(count) % 10)
    }
  )
}

fn typed(thousandths: Int) -> Text { "{thousandths / 1000}.{(thousandths % 1000).zero_pad(3)}" }

// Generated numbers lean toward zero, which here is a space that most charts fit.
pub fn Job.draft(self) -> Draft {
  figures = @figures()
  Draft {
    entries: List.filled_by(figures.size, id => Entry {
      id,
      label: figures[id].label,
      value: typed(figures[id].value),
    }),
    out_of: @whole().map(whole => typed(whole)) else "",
    rest_name: if @has_words { "Everyone else" } else { "" },
    headline: if @has_words { "A headline that may need two lines" } else { "" },
    noun: if @has_words { "homes" } else { "" },
    source: if @has_words { "Us" } else { "" },
    width: "{25 + (Int(@width) + 75) % 256} mm",
    depth: "{285 - Int(@depth)} mm",
    smallest: "{1 + Int(@smallest) / 20}.{(Int(@smallest) % 20 * 5).zero_pad(2)} mm",
    allows_halves: @allows_halves,
    gives_one_each: @gives_one_each,
    kind: @kind,
    symbol: @symbol,
    ink: @ink,
  }
}

// Generated jobs seldom have all twelve figures. These do, with every kind of flaw among them.
pub fn each_crowded_job() -> Job {
  (kind, allows_halves) = each((Kind.rows, true), (Kind.rows, false), (Kind.hundred, true))
  Job {
    first: 199,
    others: [
      :same_as_the_last, :same_as_the_last, :of(55, :tens), :just_over_the_last, :of(24, :tens),
      :just_over_the_last, :of(4, :ones), :of(3, :ones), :of(2, :tenths), :of(1, :mills),
      :of(0, :ones),
    ],
    kind,
    allows_halves,
    gives_one_each: kind == :hundred and each(false, true),
    symbol: :tree,
    ink: :violet,
    has_words: true,
    spare: each(none, some(Spare.one)),
  }
}
