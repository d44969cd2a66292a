// Lengths are whole nanometers inside the program, so that sums and comparisons are exact.

pub type Nanometers = Int

// One unit of each of these is a nanometer.
pub type Millimeters = Decimal(6)
pub type Microns = Decimal(3)

// The machine is set no more finely than a µm.
pub type DialMillimeters = Decimal(3)

pub const per_micron = 1000.0
pub const per_millimeter = 1_000_000.0

pub fn from_microns(length: Int) -> Nanometers { 1000 * length }

pub fn nearest(x: F64) -> Int { x.round().to_int() else panic("a number is out of range") }

pub fn microns(length: Nanometers) -> Text { "{Microns.units(length)} µm" }

pub fn millimeters(length: Nanometers) -> Text { "{(F64(length) / per_millimeter).to_fixed(4)} mm" }

expect microns(-1600) == "-1.600 µm"
expect millimeters(127_000) == "0.1270 mm"
