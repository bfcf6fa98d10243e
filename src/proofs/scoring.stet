// Why the shortcuts give what counting every day would.
part of scoring

// With nothing stored, a day is fully supplied just if the turbine meets its highest hour.
proof fn hours_with_no_capacity(store: Storage, watts: Int, hours: [Load]) {
  require store.capacity == 0
  claim storage.is_met(store, 0, watts, hours) == every load in hours { load <= watts }
}

proof fn with_no_capacity(schedule: Schedule, stream: Stream, store: Storage, days: [Day]) {
  require store.capacity == 0
  claim days_supplied(schedule, stream, store, days)
    == days.count(day => can_supply(schedule, stream, day))

  if days.last() is some(day) {
    with_no_capacity(schedule, stream, store, days[..days.size - 1])
    hours_with_no_capacity(store, operation.watts_on(schedule, stream, day), day.demand.hours)
  }
}

// More power and more charge to begin with never leave less charge, or an hour unmet.
proof fn hours_with_more(
  store: Storage,
  start: Int,
  watts: Int,
  more_start: Int,
  more_watts: Int,
  hours: [Load],
) {
  require 0 <= start <= more_start <= store.capacity, watts <= more_watts
  claim storage.charge_after(store, start, watts, hours)
    <= storage.charge_after(store, more_start, more_watts, hours)
  claim if storage.is_met(store, start, watts, hours) {
    storage.is_met(store, more_start, more_watts, hours)
  }

  if hours.size > 0 {
    hours_with_more(store, start, watts, more_start, more_watts, hours[..hours.size - 1])
  }
}

proof fn days_outdone(
  better: Schedule,
  schedule: Schedule,
  stream: Stream,
  store: Storage,
  days: [Day],
) {
  require outdoes(better, schedule)
  claim operation.charge_left(schedule, stream, store, days)
    <= operation.charge_left(better, stream, store, days)
  claim days_supplied(schedule, stream, store, days) <= days_supplied(better, stream, store, days)

  if days.last() is some(day) {
    earlier = days[..days.size - 1]
    days_outdone(better, schedule, stream, store, earlier)
    hours_with_more(
      store,
      operation.charge_left(schedule, stream, store, earlier),
      operation.watts_on(schedule, stream, day),
      operation.charge_left(better, stream, store, earlier),
      operation.watts_on(better, stream, day),
      day.demand.hours,
    )
  }
}

proof fn limits_outdone(
  limit: Score,
  better: Schedule,
  schedule: Schedule,
  stream: Stream,
  store: Storage,
  seasons: [Season],
) {
  require outdoes(better, schedule), is_limit(limit, better, stream, store, seasons)
  claim is_limit(limit, schedule, stream, store, seasons)

  prove every season in seasons {
    days_supplied(schedule, stream, store, season.days)
      <= days_supplied(better, stream, store, season.days)
  } by {
    days_outdone(better, schedule, stream, store, season.days)
  }
}
