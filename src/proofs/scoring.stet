// With nothing stored, a day is fully supplied just if the turbine meets its highest hour.
part of scoring

proof fn hours_with_no_capacity(store: Storage, watts: Int, hours: [Load]) {
  require store.capacity == 0
  claim storage.is_met(store, 0, watts, hours) == every load in hours { load <= watts }
}

proof fn with_no_capacity(schedule: Schedule, stream: Stream, store: Storage, days: [Day]) {
  require store.capacity == 0
  claim days_supplied(schedule, stream, store, days)
    == days.count(day => can_supply(schedule, stream, day))

  if days.last() is some(day) {
    with_no_capacity(schedule, stream, store, days[..days.size - 1])
    hours_with_no_capacity(store, operation.watts_on(schedule, stream, day), day.demand.hours)
  }
}
