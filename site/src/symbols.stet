// The little pictures. Each is 100 tall, and has a second outline for its left half, so that a
// downloaded chart needs no clipping masks.

pub table Symbol | label: Str | width: Int {
  person         | "Person"   | 44
  house          | "House"    | 92
  coin           | "Coin"     | 100
  tree           | "Tree"     | 72
  drop           | "Drop"     | 68
  bus            | "Bus"      | 84
  heart          | "Heart"    | 100
  square         | "Square"   | 100
}

pub table outline(symbol: Symbol, is_half: Bool) -> Literal {
  :person | false => "M22 0A10 10 0 0 0 22 20A10 10 0 0 0 22 0ZM12 23H32Q44 23 44 35V60H36V38H34V100H23.5V64H20.5V100H10V38H8V60H0V35Q0 23 12 23Z"
  :person | true  => "M22 0A10 10 0 0 0 22 20ZM12 23H22V64H20.5V100H10V38H8V60H0V35Q0 23 12 23Z"
  :house  | false => "M46 0L92 44H82V100H57V64H35V100H10V44H0Z"
  :house  | true  => "M46 0V64H35V100H10V44H0Z"
  :coin   | false => "M50 0A50 50 0 0 0 50 100A50 50 0 0 0 50 0ZM50 10A40 40 0 0 1 50 90A40 40 0 0 1 50 10ZM50 17A33 33 0 0 0 50 83A33 33 0 0 0 50 17Z"
  :coin   | true  => "M50 0A50 50 0 0 0 50 100V90A40 40 0 0 1 50 10ZM50 17A33 33 0 0 0 50 83Z"
  :tree   | false => "M36 0L58 30H49L66 56H55L72 82H42V100H30V82H0L17 56H6L23 30H14Z"
  :tree   | true  => "M36 0V100H30V82H0L17 56H6L23 30H14Z"
  :drop   | false => "M34 0C46 24 68 44 68 66A34 34 0 0 1 0 66C0 44 22 24 34 0Z"
  :drop   | true  => "M34 0V100A34 34 0 0 1 0 66C0 44 22 24 34 0Z"
  :bus    | false => "M12 0H72Q84 0 84 12V86H76V100H60V86H24V100H8V86H0V12Q0 0 12 0ZM9 16V50H75V16ZM9 64V74H23V64ZM61 64V74H75V64Z"
  :bus    | true  => "M12 0H42V16H9V50H42V86H24V100H8V86H0V12Q0 0 12 0ZM9 64V74H23V64Z"
  :heart  | false => "M50 20C60 -10 100 -4 100 32C100 60 68 80 50 100C32 80 0 60 0 32C0 -4 40 -10 50 20Z"
  :heart  | true  => "M50 20V100C32 80 0 60 0 32C0 -4 40 -10 50 20Z"
  :square | false => "M0 0H100V100H0Z"
  :square | true  => "M0 0H50V100H0Z"
}
