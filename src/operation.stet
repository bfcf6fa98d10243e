// Running a turbine: how many nozzles to open at each flow, and what the hut gets each day.
import ./catalog { Nozzle }
import ./hydraulics
import ./penstock { Penstock }
import ./seasons { Day, Season }
import ./site { Site }
import ./storage { Balance, Charge, Energy, Storage }
import ./units { Flow, LitresPerSecond, Share, Watts }

// What happens with some number of nozzles open. `speed` is in m/s, and `friction` in metres.
pub data Step { draw: Flow, watts: Watts, speed: F64, friction: F64 }

// `steps[0]` is for one open nozzle, `steps[1]` for two, and so on.
pub type Schedule { pub readonly steps: List<Step> }
  // Each nozzle adds power.
  claim every j in 0..@steps.size {
    every i in 0..j { @steps[i].watts < @steps[j].watts }
  }

pub fn Schedule.new() -> Schedule { Schedule { steps: [] } }

// A schedule whose steps are made up, and not solved.
pub fn Schedule.of(take steps: List<Step>) -> Schedule {
  proved require every j in 0..steps.size {
    every i in 0..j { steps[i].watts < steps[j].watts }
  }

  claim identical(result.steps, old steps)

  Schedule { steps }
}

// Returns none if the pipe can't feed this many nozzles, or they give less than a watt.
fn step_with(count: Int, penstock: Penstock, nozzle: Nozzle, hut: Site) -> Step? {
  claim if result is not none { hydraulics.is_wider_than_jets(penstock, nozzle, count) }

  jets = try hydraulics.jets(penstock, nozzle, count, hut.fittings)

  // Both round to the safe side: more water, and less power.
  draw = LitresPerSecond.from_float(jets.flow * 1000.0, :ceiling) else panic("the flow is finite")
  power =
    (jets.power * F64(hut.efficiency) / 100.0).floor().to_int() else panic("the power is finite")
  Step { draw, watts: try Watts.of(power), speed: jets.speed, friction: jets.friction }
}

// Each step was solved for its own number of these nozzles, against this pipe's friction.
pub spec fn is_solved(schedule: Schedule, penstock: Penstock, nozzle: Nozzle, hut: Site) -> Bool {
  every i, step in schedule.steps {
    step_with(i + 1, penstock, nozzle, hut) is some(solved) and identical(step, solved)
  }
}

// Fits one more nozzle, unless the pipe can't feed it or friction would cancel what it adds.
pub fn Schedule.add_nozzle(edit self, penstock: Penstock, nozzle: Nozzle, hut: Site) -> Bool {
  claim if result { @steps.size == (old @steps).size + 1 } else { identical(self, old self) }
  claim if is_solved(old self, penstock, nozzle, hut) { is_solved(self, penstock, nozzle, hut) }

  // It's refused only if no schedule has more of these nozzles.
  claim if not result and is_solved(self, penstock, nozzle, hut) {
    every other: Schedule {
      if is_solved(other, penstock, nozzle, hut) { other.steps.size <= @steps.size }
    }
  }

  step = step_with(@steps.size + 1, penstock, nozzle, hut) else return false
  if @steps.last() is some(last) and step.watts <= last.watts { return false }

  @steps.push(step)
  true
}

// The stream at one intake: its share of the gauged flow, what has to stay in it, and what the hut
// asks of it for drinking.
pub data Stream { share: Share, reserve: Flow, drinking: Flow }

// The flow that reaches the intake, rounded down.
pub fn Stream.flow(self, gauged: Flow) -> LitresPerSecond {
  claim result.units * 10_000 <= gauged.units * @share.units < (result.units + 1) * 10_000

  LitresPerSecond.units(gauged.units * @share.units / 10_000)
}

// What the hut draws from this flow at the intake. The reserve comes first, so on a dry day that's
// less than it asks for.
fn Stream.drawn_for_drinking(self, flow: LitresPerSecond) -> LitresPerSecond {
  if flow <= @reserve { 0 } else { min(@drinking, flow - @reserve) }
}

// The least flow at the intake at which this step can run.
pub fn Stream.needed_for(self, step: Step) -> LitresPerSecond {
  claim result.units - step.draw.units == @reserve.units + @drinking.units

  step.draw + @reserve + @drinking
}

// The most nozzles that this flow at the intake can feed.
pub fn Schedule.open_at(self, stream: Stream, flow: LitresPerSecond) -> Size {
  at = @steps.find_last_where(step => stream.needed_for(step) <= flow) else return 0
  at + 1
}

pub fn Schedule.watts_with(self, open: Size) -> Size {
  if open == 0 { 0 } else { @steps[open - 1].watts }
}

pub data Outcome {
  nozzles: Size,
  watts: Size,
  drinking: LitresPerSecond,
  taken: LitresPerSecond,  // by the turbine
  left: LitresPerSecond,   // in the stream, after both
}

// Opens as many nozzles as the day's water allows.
pub fn Schedule.run(self, stream: Stream, day: Day) -> Outcome {
  // The turbine takes nothing, or else leaves the whole reserve and all the drinking water, with no
  // help from rounding.
  claim result.taken == 0 or leaves_enough(result.taken, stream, day)

  // The hut is never short of drinking water while the turbine runs.
  claim if result.nozzles > 0 { result.drinking == stream.drinking }

  // The three parts add up to the flow at the intake, and none is negative.
  claim result.drinking.units + result.taken.units + result.left.units
    == stream.flow(day.gauged).units
  claim result.drinking >= 0 and result.taken >= 0 and result.left >= 0

  // If any water is drawn, for either use, the whole reserve is left.
  claim if result.drinking > 0 or result.taken > 0 { result.left >= stream.reserve }

  // The hut gets no more than it asks for, and less only if nothing above the reserve is left.
  claim result.drinking <= stream.drinking
  claim if result.drinking < stream.drinking { result.left <= stream.reserve }

  // The water and the power are those of the nozzles that are open.
  claim if result.nozzles == 0 {
    result.taken == 0 and result.watts == 0
  } else {
    result.nozzles <= @steps.size
      and result.taken == @steps[result.nozzles - 1].draw
      and result.watts == @steps[result.nozzles - 1].watts
  }

  // No other number of nozzles would give more power and still leave both.
  claim every step in @steps {
    if leaves_enough(step.draw, stream, day) { step.watts <= result.watts }
  }

  claim result.watts == watts_on(self, stream, day)
  claim (result.watts >= day.demand.peak()) == can_supply(self, stream, day)

  flow = stream.flow(day.gauged)
  drinking = stream.drawn_for_drinking(flow)
  nozzles = @open_at(stream, flow)
  taken: LitresPerSecond = if nozzles == 0 { 0 } else { @steps[nozzles - 1].draw }
  Outcome { nozzles, watts: @watts_with(nozzles), drinking, taken, left: flow - drinking - taken }
}

spec fn leaves_enough(taken: LitresPerSecond, stream: Stream, day: Day) -> Bool {
  day.gauged.units * stream.share.units - taken.units * 10_000
    >= (stream.reserve.units + stream.drinking.units) * 10_000
}

// The power of the most nozzles that leave the reserve and the drinking water.
pub spec fn watts_on(schedule: Schedule, stream: Stream, day: Day) -> Int {
  schedule.steps.last_where(step => leaves_enough(step.draw, stream, day))?.watts else 0
}

// Some number of nozzles meets the day's highest hour, and leaves the reserve and the drinking
// water.
pub spec fn can_supply(schedule: Schedule, stream: Stream, day: Day) -> Bool {
  any step in schedule.steps {
    step.watts >= day.demand.peak() and leaves_enough(step.draw, stream, day)
  }
}

// The charge at the end of these days, which begin a season.
pub spec fn charge_left(schedule: Schedule, stream: Stream, store: Storage, days: [Day]) -> Int {
  claim 0 <= result <= store.capacity

  day = days.last() else return 0
  start = charge_left(schedule, stream, store, days[..days.size - 1])
  storage.charge_after(store, start, watts_on(schedule, stream, day), day.demand.hours)
}

// How many of these days, which begin a season, have their demand met in every hour.
pub spec fn days_supplied(schedule: Schedule, stream: Stream, store: Storage, days: [Day]) -> Int {
  claim 0 <= result <= days.size

  day = days.last() else return 0
  earlier = days[..days.size - 1]
  start = charge_left(schedule, stream, store, earlier)
  days_supplied(schedule, stream, store, earlier)
    + Int(storage.is_met(store, start, watts_on(schedule, stream, day), day.demand.hours))
}

pub data DayLog { outcome: Outcome, balance: Balance }

// The battery starts empty, and keeps its charge from day to day.
pub fn Schedule.run_season(self, stream: Stream, store: Storage, season: Season) -> List<DayLog> {
  claim is_log_of(result, self, stream, store, season.days)

  // By the end of any day, what the battery has given and still holds is no more than the turbine
  // has put into it, less its loss.
  claim every i, today in result {
    (result[..i + 1].sum(day => day.balance.energy.battery) + today.balance.stored) * 10_000
      <= put_in_over(self, stream, store, season.days[..i + 1]) * store.efficiency.units
  }

  var log = List<DayLog>(), stored: Charge = 0
  for done, day in season.days {
    invariant stored == charge_left(self, stream, store, season.days[..done])
    invariant is_log_of(log, self, stream, store, season.days[..done])
    invariant (log.sum(each => each.balance.energy.battery) + stored) * 10_000
      <= put_in_over(self, stream, store, season.days[..done]) * store.efficiency.units

    outcome = @run(stream, day)
    balance = store.run_day(stored, outcome.watts, day.demand)
    log.push(DayLog { outcome, balance })
    stored = balance.stored
  }

  log
}

// Each day has its own nozzles open, and begins with the charge that the days before it left.
spec fn is_log_of(
  log: [DayLog],
  schedule: Schedule,
  stream: Stream,
  store: Storage,
  days: [Day],
) -> Bool {
  log.size == days.size and every i, day in days {
    start = charge_left(schedule, stream, store, days[..i])
    watts = watts_on(schedule, stream, day)
    log[i].outcome == schedule.run(stream, day)
      and storage.is_balanced(log[i].balance, store, start, watts, day.demand.hours)
  }
}

spec fn put_in_over(schedule: Schedule, stream: Stream, store: Storage, days: [Day]) -> Int {
  days.sum(day => storage.put_in(store, watts_on(schedule, stream, day), day.demand.hours))
}

pub data Tally {
  full: Size,
  partial: Size,
  idle: Size,
  energy: Energy = Energy {},
  short_of_water: Size = 0,  // days on which the hut drinks less than it asks for
  without_water: Size = 0,   // those of them on which it gets nothing
}

pub fn Schedule.tally(self, stream: Stream, store: Storage, season: Season) -> Tally {
  claim result.full + result.partial + result.idle
    == season.closes.day_number() - season.opens.day_number() + 1
  claim result.full == days_supplied(self, stream, store, season.days)
  claim is_tally_of(result, @run_season(stream, store, season), stream)

  log = @run_season(stream, store, season)
  var tally = Tally { full: 0, partial: 0, idle: 0 }
  for done, day in log {
    invariant tally.full + tally.partial + tally.idle == done
    invariant tally.full == days_supplied(self, stream, store, season.days[..done])
    invariant is_tally_of(tally, log[..done], stream)

    tally.energy = tally.energy.plus(day.balance.energy)
    match day.balance.energy.supply() {
      :full => tally.full += 1
      :partial => tally.partial += 1
      :idle => tally.idle += 1
    }

    if day.outcome.drinking < stream.drinking {
      tally.short_of_water += 1
      if day.outcome.drinking == 0 { tally.without_water += 1 }
    }
  }

  tally
}

// A day is full if the generator makes nothing, and idle if it makes everything.
spec fn is_tally_of(tally: Tally, log: [DayLog], stream: Stream) -> Bool {
  tally.full == log.count(day => day.balance.energy.generator == 0)
    and tally.idle == log.count(day => day.balance.energy.direct + day.balance.energy.battery == 0)
    and tally.energy.direct == log.sum(day => day.balance.energy.direct)
    and tally.energy.battery == log.sum(day => day.balance.energy.battery)
    and tally.energy.generator == log.sum(day => day.balance.energy.generator)
    and tally.short_of_water == log.count(day => day.outcome.drinking < stream.drinking)
    and tally.without_water == log.count(day => day.outcome.drinking == 0 and stream.drinking > 0)
}
