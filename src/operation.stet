// Runs a turbine and its battery through a day, and through a season. The spec functions here say
// what a supplied day is, for the claims on the tallies and the scores too.
import ./schedule { Schedule }
import ./seasons { Day, Season }
import ./storage { Balance, Charge, Storage }
import ./stream { Stream }
import ./units { LitresPerSecond }

pub data Outcome {
  nozzles: Size,
  watts: Size,
  drinking: LitresPerSecond,
  taken: LitresPerSecond,  // by the turbine
  left: LitresPerSecond,   // in the stream, after both
}

// Opens as many nozzles as the day's water allows.
pub fn run_turbine(schedule: Schedule, stream: Stream, day: Day) -> Outcome {
  // The turbine takes nothing, or else leaves the whole reserve and all the drinking water, with no
  // help from rounding.
  claim result.taken == 0 or leaves_enough(result.taken, stream, day)

  // The hut is never short of drinking water while the turbine runs.
  claim if result.nozzles > 0 { result.drinking == stream.drinking }

  // The three parts add up to the flow at the intake, and none is negative.
  claim result.drinking.units + result.taken.units + result.left.units
    == stream.flow(day.gauged).units
  claim result.drinking >= 0 and result.taken >= 0 and result.left >= 0

  // If any water is drawn, for either use, the whole reserve is left.
  claim if result.drinking > 0 or result.taken > 0 { result.left >= stream.reserve }

  // The hut gets no more than it asks for, and less only if nothing above the reserve is left.
  claim result.drinking <= stream.drinking
  claim if result.drinking < stream.drinking { result.left <= stream.reserve }

  // The water and the power are those of the nozzles that are open.
  claim if result.nozzles == 0 {
    result.taken == 0 and result.watts == 0
  } else {
    result.nozzles <= schedule.steps.size
      and result.taken == schedule.steps[result.nozzles - 1].draw
      and result.watts == schedule.steps[result.nozzles - 1].watts
  }

  // No other number of nozzles would give more power and still leave both.
  claim every step in schedule.steps {
    if leaves_enough(step.draw, stream, day) { step.watts <= result.watts }
  }

  claim result.watts == watts_on(schedule, stream, day)
  claim (result.watts >= day.demand.peak()) == can_supply(schedule, stream, day)

  flow = stream.flow(day.gauged)
  drinking = stream.drawn_for_drinking(flow)
  nozzles = schedule.open_at(stream, flow)
  taken: LitresPerSecond = if nozzles == 0 { 0 } else { schedule.steps[nozzles - 1].draw }
  Outcome {
    nozzles,
    watts: schedule.watts_with(nozzles),
    drinking,
    taken,
    left: flow - drinking - taken,
  }
}

spec fn leaves_enough(taken: LitresPerSecond, stream: Stream, day: Day) -> Bool {
  day.gauged.units * stream.share.units - taken.units * 10_000
    >= (stream.reserve.units + stream.drinking.units) * 10_000
}

// The power of the most nozzles that leave the reserve and the drinking water.
pub spec fn watts_on(schedule: Schedule, stream: Stream, day: Day) -> Int {
  schedule.steps.last_where(step => leaves_enough(step.draw, stream, day))?.watts else 0
}

// Some number of nozzles meets the day's highest hour, and leaves the reserve and the drinking
// water.
pub spec fn can_supply(schedule: Schedule, stream: Stream, day: Day) -> Bool {
  any step in schedule.steps {
    step.watts >= day.demand.peak() and leaves_enough(step.draw, stream, day)
  }
}

// The charge at the end of these days, which begin a season.
pub spec fn charge_left(schedule: Schedule, stream: Stream, store: Storage, days: [Day]) -> Int {
  claim 0 <= result <= store.capacity

  day = days.last() else return 0
  start = charge_left(schedule, stream, store, days[..days.size - 1])
  storage.charge_after(store, start, watts_on(schedule, stream, day), day.demand.hours)
}

// How many of these days, which begin a season, have their demand met in every hour.
pub spec fn days_supplied(schedule: Schedule, stream: Stream, store: Storage, days: [Day]) -> Int {
  claim 0 <= result <= days.size

  day = days.last() else return 0
  earlier = days[..days.size - 1]
  start = charge_left(schedule, stream, store, earlier)
  days_supplied(schedule, stream, store, earlier)
    + Int(storage.is_met(store, start, watts_on(schedule, stream, day), day.demand.hours))
}

pub data DayLog { outcome: Outcome, balance: Balance }

// The battery starts empty, and keeps its charge from day to day.
pub fn run_season(
  schedule: Schedule,
  stream: Stream,
  store: Storage,
  season: Season,
) -> List<DayLog> {
  claim is_log_of(result, schedule, stream, store, season.days)

  // By the end of any day, what the battery has given and still holds is no more than the turbine
  // has put into it, less its loss.
  claim every i, today in result {
    (result[..i + 1].sum(day => day.balance.energy.battery) + today.balance.stored) * 10_000
      <= put_in_over(schedule, stream, store, season.days[..i + 1]) * store.efficiency.units
  }

  var log = List<DayLog>(), stored: Charge = 0
  for done, day in season.days {
    invariant stored == charge_left(schedule, stream, store, season.days[..done])
    invariant is_log_of(log, schedule, stream, store, season.days[..done])
    invariant (log.sum(each => each.balance.energy.battery) + stored) * 10_000
      <= put_in_over(schedule, stream, store, season.days[..done]) * store.efficiency.units

    outcome = run_turbine(schedule, stream, day)
    balance = store.run_day(stored, outcome.watts, day.demand)
    log.push(DayLog { outcome, balance })
    stored = balance.stored
  }

  log
}

// Each day has its own nozzles open, and begins with the charge that the days before it left.
spec fn is_log_of(
  log: [DayLog],
  schedule: Schedule,
  stream: Stream,
  store: Storage,
  days: [Day],
) -> Bool {
  log.size == days.size and every i, day in days {
    start = charge_left(schedule, stream, store, days[..i])
    watts = watts_on(schedule, stream, day)
    log[i].outcome == run_turbine(schedule, stream, day)
      and storage.is_balanced(log[i].balance, store, start, watts, day.demand.hours)
  }
}

spec fn put_in_over(schedule: Schedule, stream: Stream, store: Storage, days: [Day]) -> Int {
  days.sum(day => storage.put_in(store, watts_on(schedule, stream, day), day.demand.hours))
}
