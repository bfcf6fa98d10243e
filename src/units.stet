// The quantities that the input files hold. They are exact decimals, so no safety rule depends on
// how a float rounds. Their ranges are far beyond any hut's, and keep the arithmetic in range.

pub type Metres = Decimal(2)
pub type Elevation = Metres where -10_000 <= it <= 10_000, "must be from -10000 to 10000"
pub type Distance = Metres where 0 <= it <= 1_000_000, "must be from 0 to 1000000"

pub type Millimetres = Decimal(4)
pub type Diameter = Millimetres where 1 <= it <= 10_000, "must be from 1 to 10000"

// Six places hold the pressure of any whole number of centimetres of water.
pub type Bar = Decimal(6)
pub type Pressure = Bar where 0 <= it <= 10_000, "must be from 0 to 10000"

pub type Euros = Decimal(2)
pub type Price = Euros where 0 <= it <= 1_000_000_000, "must be from 0 to 1000000000"

pub type Percent = Decimal(2)
pub type Share = Percent where 0 < it <= 100, "must be above 0 and at most 100"
pub type Extra = Percent where 0 <= it <= 1000, "must be from 0 to 1000"

pub type LitresPerSecond = Decimal(3)
pub type Flow = LitresPerSecond where 0 <= it <= 1_000_000_000, "must be from 0 to 1000000000"

pub type Watts = Int where it >= 1, "must be at least 1"

// A battery's kWh or kW, whose units are therefore watt-hours or watts.
pub type Kilos = Decimal(3)
pub type BatterySize = Kilos where 0 < it <= 1_000_000_000, "must be above 0 and at most 1000000000"
