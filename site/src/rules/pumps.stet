// The three pumps, and the limits that each is held to. Amounts are in whole milliliters.
//
// The code calls Parts A and B the concentrates, and keeps "nutrient" for what's dissolved in the
// water. Only the page's own words call a part a nutrient.

pub table Pump | label: Str | smallest_dose: Int | largest_dose: Int | daily_limit: Int
    | mixing_minutes: Int | priming_ml: Int {
  a    | "Part A" | 40 | 60 | 300 | 20 | 40
  b    | "Part B" | 40 | 60 | 300 | 20 | 40
  acid | "Acid"   | 5  | 10 | 80  | 15 | 5
}

// A value for each pump.
pub data PerPump<T> { a: T, b: T, acid: T }

pub fn PerPump.of<T>(self, pump: Pump) -> edit T {
  match pump {
    :a => @a
    :b => @b
    :acid => @acid
  }
}
