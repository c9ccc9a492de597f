// Necks, friction, risks and millimeters are exact numbers with two decimal places.

pub type Hundredths = Decimal(2)

pub fn to_float(number: Hundredths) -> F64 { F64(number.units) / 100.0 }
