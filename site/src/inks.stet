// The colors that a chart is printed in. Neighbors differ in lightness as well as in hue, since
// they touch in a hundred-square chart.

pub table Ink | label: Str | color: Literal {
  red         | "Red"      | "#c23b22"
  navy        | "Navy"     | "#1d3557"
  ochre       | "Ochre"    | "#dd9f27"
  teal        | "Teal"     | "#1f7a72"
  sky         | "Sky"      | "#7fb2d6"
  plum        | "Plum"     | "#6d3566"
  moss        | "Moss"     | "#9bb05a"
  brown       | "Brown"    | "#7a5230"
  rose        | "Rose"     | "#eba39b"
  black       | "Black"    | "#24211e"
  stone       | "Stone"    | "#b5aea3"
  violet      | "Violet"   | "#7568c4"
}

// What's left of a whole is in this gray, which shows on white and is lighter than every ink.
pub const pale: Literal = "#d9d9d9"

// A chart of several colors starts with the chosen one, and goes round the table.
pub fn Ink.plus(self, steps: Size) -> Ink { Ink.all[(Int(self) + steps) % Ink.all.size] }
