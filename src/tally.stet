// Adds up a season's run: its days by how they were supplied, its energy and its dry taps.
import ./operation { DayLog, days_supplied, run_season }
import ./schedule { Schedule }
import ./seasons { Season }
import ./storage { Energy, Storage }
import ./stream { Stream }

pub data Tally {
  full: Size,
  partial: Size,
  idle: Size,
  energy: Energy = Energy {},
  short_of_water: Size = 0,  // days on which the hut drinks less than it asks for
  without_water: Size = 0,   // those of them on which it gets nothing
}

pub fn Tally.of(schedule: Schedule, stream: Stream, store: Storage, season: Season) -> Tally {
  claim result.full + result.partial + result.idle
    == season.closes.day_number() - season.opens.day_number() + 1
  claim result.full == days_supplied(schedule, stream, store, season.days)
  claim is_tally_of(result, run_season(schedule, stream, store, season), stream)

  log = run_season(schedule, stream, store, season)
  var tally = Tally { full: 0, partial: 0, idle: 0 }
  for done, day in log {
    invariant tally.full + tally.partial + tally.idle == done
    invariant tally.full == days_supplied(schedule, stream, store, season.days[..done])
    invariant is_tally_of(tally, log[..done], stream)

    tally.energy = tally.energy.plus(day.balance.energy)
    match day.balance.energy.supply() {
      :full => tally.full += 1
      :partial => tally.partial += 1
      :idle => tally.idle += 1
    }

    if day.outcome.drinking < stream.drinking {
      tally.short_of_water += 1
      if day.outcome.drinking == 0 { tally.without_water += 1 }
    }
  }

  tally
}

// A day is full if the generator makes nothing, and idle if it makes everything.
spec fn is_tally_of(tally: Tally, log: [DayLog], stream: Stream) -> Bool {
  tally.full == log.count(day => day.balance.energy.generator == 0)
    and tally.idle == log.count(day => day.balance.energy.direct + day.balance.energy.battery == 0)
    and tally.energy.direct == log.sum(day => day.balance.energy.direct)
    and tally.energy.battery == log.sum(day => day.balance.energy.battery)
    and tally.energy.generator == log.sum(day => day.balance.energy.generator)
    and tally.short_of_water == log.count(day => day.outcome.drinking < stream.drinking)
    and tally.without_water == log.count(day => day.outcome.drinking == 0 and stream.drinking > 0)
}
