// The little pictures. Each is 100 tall, and has an outline for each of its halves too, so that a
// downloaded chart needs no clipping masks.

pub table Symbol | label: Str | width: Int {
  person         | "Person"   | 44
  house          | "House"    | 92
  coin           | "Coin"     | 100
  tree           | "Tree"     | 72
  drop           | "Drop"     | 68
  bus            | "Bus"      | 84
  heart          | "Heart"    | 100
  square         | "Square"   | 100
}

pub type Part = all | left | right

pub table outline(symbol: Symbol, part: Part) -> Literal {
  :person | :all   => "M22 0A10 10 0 0 0 22 20A10 10 0 0 0 22 0ZM12 23H32Q44 23 44 35V60H36V38H34V100H23.5V64H20.5V100H10V38H8V60H0V35Q0 23 12 23Z"
  :person | :left  => "M22 0A10 10 0 0 0 22 20ZM12 23H22V64H20.5V100H10V38H8V60H0V35Q0 23 12 23Z"
  :person | :right => "M22 0A10 10 0 0 1 22 20ZM32 23H22V64H23.5V100H34V38H36V60H44V35Q44 23 32 23Z"
  :house  | :all   => "M46 0L92 44H82V100H57V64H35V100H10V44H0Z"
  :house  | :left  => "M46 0V64H35V100H10V44H0Z"
  :house  | :right => "M46 0V64H57V100H82V44H92Z"
  :coin   | :all   => "M50 0A50 50 0 0 0 50 100A50 50 0 0 0 50 0ZM50 10A40 40 0 0 1 50 90A40 40 0 0 1 50 10ZM50 17A33 33 0 0 0 50 83A33 33 0 0 0 50 17Z"
  :coin   | :left  => "M50 0A50 50 0 0 0 50 100V90A40 40 0 0 1 50 10ZM50 17A33 33 0 0 0 50 83Z"
  :coin   | :right => "M50 0A50 50 0 0 1 50 100V90A40 40 0 0 0 50 10ZM50 17A33 33 0 0 1 50 83Z"
  :tree   | :all   => "M36 0L58 30H49L66 56H55L72 82H42V100H30V82H0L17 56H6L23 30H14Z"
  :tree   | :left  => "M36 0V100H30V82H0L17 56H6L23 30H14Z"
  :tree   | :right => "M36 0V100H42V82H72L55 56H66L49 30H58Z"
  :drop   | :all   => "M34 0C46 24 68 44 68 66A34 34 0 0 1 0 66C0 44 22 24 34 0Z"
  :drop   | :left  => "M34 0V100A34 34 0 0 1 0 66C0 44 22 24 34 0Z"
  :drop   | :right => "M34 0V100A34 34 0 0 0 68 66C68 44 46 24 34 0Z"
  :bus    | :all   => "M12 0H72Q84 0 84 12V86H76V100H60V86H24V100H8V86H0V12Q0 0 12 0ZM9 16V50H75V16ZM9 64V74H23V64ZM61 64V74H75V64Z"
  :bus    | :left  => "M12 0H42V16H9V50H42V86H24V100H8V86H0V12Q0 0 12 0ZM9 64V74H23V64Z"
  :bus    | :right => "M72 0H42V16H75V50H42V86H60V100H76V86H84V12Q84 0 72 0ZM75 64V74H61V64Z"
  :heart  | :all   => "M50 20C60 -10 100 -4 100 32C100 60 68 80 50 100C32 80 0 60 0 32C0 -4 40 -10 50 20Z"
  :heart  | :left  => "M50 20V100C32 80 0 60 0 32C0 -4 40 -10 50 20Z"
  :heart  | :right => "M50 20V100C68 80 100 60 100 32C100 -4 60 -10 50 20Z"
  :square | :all   => "M0 0H100V100H0Z"
  :square | :left  => "M0 0H50V100H0Z"
  :square | :right => "M100 0H50V100H100Z"
}
