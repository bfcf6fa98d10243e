// What the hut needs in each hour of a day.
import ./units { Watts }

// The mean power over one hour, which is also that hour's energy in watt-hours.
pub type Load = Int where it >= 0, "can't be negative"

pub type Hours = List<Load>
  where it.size == 24, "must have 24 numbers, one for each hour",
    it.any(load => load > 0), "can't all be zero"

// The hours begin at midnight.
pub data Demand { hours: Hours }

pub fn Demand.steady(watts: Watts) -> Demand {
  claim every load in result.hours { load == watts }

  Demand { hours: List.filled(24, Load(watts)) }
}

// The highest hour.
pub fn Demand.peak(self) -> Watts {
  claim @hours.has(result) and every load in @hours { load <= result }

  @hours.max() else panic("a day has hours")
}
