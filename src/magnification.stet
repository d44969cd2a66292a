// How many times larger than life a trace is drawn. A character cell is taken to be 2 mm by 4 mm,
// which makes each of its eight Braille dots a millimeter square.
import ./units

pub const dots_per_column = 2
pub const dots_per_row = 4

// Five steps make a factor of ten, and each has a short reciprocal, so the scales are round too.
const steps_in_decade = [1.0, 1.6, 2.5, 4.0, 6.25]

// From ×0.001 to ×1,000,000, where a dot is a nanometer.
const weakest = -15
const strongest = 30

pub data Magnification { step: Int } where weakest <= step <= strongest

pub fn Magnification.factor(self) -> F64 {
  steps_in_decade[@step.floor_mod(5)] * F64(10.0).powi(@step.floor_div(5))
}

pub fn Magnification.nanometers_per_dot(self) -> F64 { units.per_millimeter / @factor() }

// Stops at either end of the range.
pub fn Magnification.plus(self, steps: Int) -> Magnification {
  Magnification { step: (@step + steps).clamp(weakest, strongest) }
}

// Returns the strongest that fits this many nanometers in this many dots, or else the weakest.
pub fn Magnification.to_fit(length: F64, dots: F64) -> Magnification {
  for step in reverse weakest..=strongest {
    candidate = Magnification { step }
    if length <= dots * candidate.nanometers_per_dot() { return candidate }
  }

  Magnification { step: weakest }
}

pub fn Magnification.label(self) -> Text { "×{short(@factor())}" }

// The length that this many dots stand for.
pub fn Magnification.scale(self, dots: Int) -> Text {
  microns = F64(dots) * @nanometers_per_dot() / units.per_micron
  if microns >= 1000.0 { "{short(microns / 1000.0)} mm" } else { "{short(microns)} µm" }
}

fn short(x: F64) -> Text { x.to_fixed(6).without_trailing_zeros() }

test "labels and scales are round numbers" {
  expect [-15, -1, 9, 30].map(step => Magnification { step }.label())
    == ["×0.001", "×0.625", "×62.5", "×1000000"]
  expect [0, 7, 15].map(step => Magnification { step }.scale(4)) == ["4 mm", "160 µm", "4 µm"]
}

test "6 mm fits 160 dots at ×25" { expect Magnification.to_fit(6.0e6, 160.0).label() == "×25" }
