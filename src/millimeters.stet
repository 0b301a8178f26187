// Real lengths, which are exact to the micrometer.
pub type Millimeters = Decimal(3)

pub fn to_float(length: Millimeters) -> F64 { F64(length.units) / 1000.0 }

// Gives just the number, as in "18.6" or "5".
pub fn format_length(length: Millimeters) -> Text { length.text().without_trailing_zeros() }

// Gives the unit too, as in "2 x 0.5 mm".
pub fn describe_sides(sides: [Millimeters]) -> Text {
  sides.map(side => format_length(side)).join(" x ") + " mm"
}
