// Shares a day's demand among the turbine, a battery and the generator, an hour at a time.
// All energy here is in watt-hours, so an hour's energy is the same number as its power.
import ./catalog { Battery }
import ./demand { Demand, Load }
import ./units { Share }

// Up to the largest battery's capacity or power.
pub type Charge = Int where 0 <= it <= 1_000_000_000_000

// What a design can store. One with no battery has no capacity.
pub data Storage { capacity: Charge, power: Charge, efficiency: Share }

pub fn Storage.of(battery: Battery?) -> Storage {
  claim result.capacity == (battery?.capacity.units else 0)
  claim result.power == (battery?.power.units else 0)
  claim if battery is some(fitted) { result.efficiency == fitted.efficiency }

  fitted = battery else return Storage { capacity: 0, power: 0, efficiency: 100 }
  Storage {
    capacity: fitted.capacity.units,
    power: fitted.power.units,
    efficiency: fitted.efficiency,
  }
}

// What each source gave the hut. An hour's demand may be any Int, so totals need more room.
pub data Energy { direct: i128 = 0, battery: i128 = 0, generator: i128 = 0 }

pub fn Energy.plus(self, other: Energy) -> Energy {
  Energy {
    direct: @direct + other.direct,
    battery: @battery + other.battery,
    generator: @generator + other.generator,
  }
}

pub fn Energy.total(self) -> i128 { @direct + @battery + @generator }

// An hour's or a day's energy, and the charge at its end.
pub data Balance { energy: Energy, stored: Charge }

pub type Supply = full | partial | idle

pub fn Energy.supply(self) -> Supply {
  if @generator == 0 { return :full }
  if @direct == 0 and @battery == 0 { :idle } else { :partial }
}

// The battery takes the turbine's surplus, up to its power.
spec fn taken_in(storage: Storage, watts: Int, load: Int) -> Int {
  if watts > load { min(watts - load, storage.power) } else { 0 }
}

// It covers a shortfall as far as its charge and its power allow.
spec fn given_in(storage: Storage, charge: Int, watts: Int, load: Int) -> Int {
  if load > watts { min(load - watts, min(charge, storage.power)) } else { 0 }
}

spec fn charge_after_hour(storage: Storage, charge: Int, watts: Int, load: Int) -> Int {
  gained = taken_in(storage, watts, load) * storage.efficiency.units / 10_000
  min(charge + gained, storage.capacity) - given_in(storage, charge, watts, load)
}

pub spec fn charge_after(storage: Storage, start: Int, watts: Int, hours: [Load]) -> Int {
  claim if 0 <= start <= storage.capacity { 0 <= result <= storage.capacity }

  load = hours.last() else return start
  before = charge_after(storage, start, watts, hours[..hours.size - 1])
  charge_after_hour(storage, before, watts, load)
}

// The turbine and the battery together meet the demand in each of these hours.
pub spec fn is_met(storage: Storage, start: Int, watts: Int, hours: [Load]) -> Bool {
  load = hours.last() else return true
  earlier = hours[..hours.size - 1]
  is_met(storage, start, watts, earlier)
    and load <= watts + min(charge_after(storage, start, watts, earlier), storage.power)
}

spec fn given_over(storage: Storage, start: Int, watts: Int, hours: [Load]) -> Int {
  load = hours.last() else return 0
  earlier = hours[..hours.size - 1]
  given_over(storage, start, watts, earlier)
    + given_in(storage, charge_after(storage, start, watts, earlier), watts, load)
}

// What the turbine puts into the battery in these hours, before the loss.
pub spec fn put_in(storage: Storage, watts: Int, hours: [Load]) -> Int {
  hours.sum(load => taken_in(storage, watts, load))
}

// What a surplus adds to the charge, if there's room for it.
fn Storage.gain(self, surplus: Size) -> Charge { min(surplus, @power) * @efficiency.units / 10_000 }

fn Storage.run_hour(self, start: Charge, watts: Size, load: Load) -> Balance {
  proved require start <= @capacity
  claim result.energy.direct == min(watts, load)
  claim result.energy.battery == given_in(self, start, watts, load)
  claim result.stored == charge_after_hour(self, start, watts, load)

  // The hut gets just what it needs, and the battery makes no energy of its own.
  claim result.energy.direct + result.energy.battery + result.energy.generator == load
  claim result.energy.generator >= 0 and result.stored <= @capacity
  claim (result.energy.battery + result.stored - start) * 10_000
    <= taken_in(self, watts, load) * @efficiency.units

  if watts >= load {
    stored = min(start + @gain(watts - load), @capacity)
    return Balance { energy: Energy { direct: load }, stored }
  }

  shortfall = load - watts
  given = min(shortfall, min(start, @power))
  Balance {
    energy: Energy { direct: watts, battery: given, generator: shortfall - given },
    stored: start - given,
  }
}

// The turbine gives the same watts all day.
pub fn Storage.run_day(self, start: Charge, watts: Size, needs: Demand) -> Balance {
  proved require start <= @capacity
  claim is_balanced(result, self, start, watts, needs.hours)

  var day = Balance { energy: Energy {}, stored: start }
  for done, load in needs.hours {
    invariant is_balanced(day, self, start, watts, needs.hours[..done])

    hour = @run_hour(day.stored, watts, load)
    day = Balance { energy: day.energy.plus(hour.energy), stored: hour.stored }
  }

  day
}

// The balance is right for these hours, which began with the charge `start`.
pub spec fn is_balanced(
  balance: Balance,
  storage: Storage,
  start: Int,
  watts: Int,
  hours: [Load],
) -> Bool {
  energy = balance.energy
  energy.direct + energy.battery + energy.generator == hours.sum()
    and energy.direct == hours.sum(load => min(watts, load))
    and energy.battery == given_over(storage, start, watts, hours)
    and energy.battery >= 0
    and energy.generator >= 0
    and (energy.generator == 0) == is_met(storage, start, watts, hours)
    and balance.stored == charge_after(storage, start, watts, hours)
    and balance.stored <= storage.capacity
    and (energy.battery + balance.stored - start) * 10_000
      <= put_in(storage, watts, hours) * storage.efficiency.units
}

// What a day does to the battery, whatever charge it begins with. Each hour moves the charge by a
// fixed amount and stops it at empty or full, so the whole day also moves it between two limits.
// The day is fully supplied if it begins with the charge `needed`, which may be more than fits.
pub data Effect { shift: Int, least: Charge, most: Charge, needed: Int }

pub fn Effect.charge_after(self, start: Charge) -> Charge {
  max(min(start + @shift, @most), @least)
}

pub spec fn is_effect(effect: Effect, storage: Storage, watts: Int, hours: [Load]) -> Bool {
  effect.least <= effect.most <= storage.capacity and every start in 0..storage.capacity + 1 {
    charge_after(storage, start, watts, hours)
        == max(min(start + effect.shift, effect.most), effect.least)
      and is_met(storage, start, watts, hours) == (start >= effect.needed)
  }
}

pub fn Storage.effect(self, watts: Size, needs: Demand) -> Effect {
  claim is_effect(result, self, watts, needs.hours)

  var shift = 0, least: Charge = 0, most = @capacity, needed = 0
  for done, load in needs.hours {
    // The four numbers are the effect of the hours so far.
    invariant is_effect(Effect { shift, least, most, needed }, self, watts, needs.hours[..done])

    shortfall = load - watts
    if shortfall > min(most, @power) {
      needed = @capacity + 1
    } else if shortfall > least {
      needed = max(needed, shortfall - shift)
    }

    change: Int = if shortfall > 0 { -min(shortfall, @power) } else { @gain(-shortfall) }
    shift += change
    least = (least + change).clamp(0, @capacity)
    most = (most + change).clamp(0, @capacity)
  }

  Effect { shift, least, most, needed }
}
