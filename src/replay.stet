// Counts the days that a schedule fully supplies with a battery. They have to be taken in order,
// but many have the same demand and power, so the hours of each kind of day are run only once.
import ./demand { Demand }
import ./operation { charge_left, days_supplied }
import ./schedule { Schedule }
import ./seasons { Day, Season }
import ./shortlist { Score }
import ./storage { Charge, Effect, Storage }
import ./stream { Stream }
import ./units { LitresPerSecond }
import ./verdict { Verdict, is_verdict }

// A day's flow at the intake, and its demand's position in `demands`.
data ShortDay { flow: LitresPerSecond, demand: Size }

pub type Replay {
  pub readonly stream: Stream,
  pub readonly seasons: ProofOnly<List<Season>>,
  demands: List<Demand>,
  days: List<List<ShortDay>>,
  driest: Size,
}
  claim @driest < @days.size and @days.size == @seasons.size
  claim every i, season in @seasons { is_short_for(@days[i], @demands, @stream, season.days) }

spec fn is_short_for(short: [ShortDay], demands: [Demand], stream: Stream, days: [Day]) -> Bool {
  short.size == days.size and every i, day in days {
    short[i].flow == stream.flow(day.gauged) and demands.get(short[i].demand) == day.demand
  }
}

pub fn Replay.new(stream: Stream, seasons: List<Season>) -> Replay {
  claim result.stream == stream and result.seasons == seasons

  var demands = List<Demand>()
  for season in seasons {
    for day in season.days { demands.push_unique(day.demand) }
  }

  days = seasons.map(season => shortened(season.days, demands, stream))
  driest = seasons.find_min_by(season => median_flow(season)) else panic("there's a season")
  Replay { stream, seasons: proof_only(seasons), demands, days, driest }
}

fn median_flow(season: Season) -> LitresPerSecond {
  season.days.map(day => day.gauged).sorted()[season.days.size / 2]
}

fn shortened(days: [Day], demands: [Demand], stream: Stream) -> List<ShortDay> {
  claim is_short_for(result, demands, stream, days)

  days.map(day => ShortDay {
    flow: stream.flow(day.gauged),
    demand: demands.find(day.demand) else panic("every demand was collected"),
  })
}

// The effects that have been needed so far, by the number of open nozzles and then by the demand.
type Known = List<List<Effect?>>

spec fn is_right(known: Known, schedule: Schedule, store: Storage, demands: [Demand]) -> Bool {
  known.size == schedule.steps.size + 1 and every open, row in known {
    row.size == demands.size and every at, entry in row {
      if entry is some(effect) {
        storage.is_effect(effect, store, schedule.watts_with(open), demands[at].hours)
      }
    }
  }
}

// `limit` counts every day as full until its season has been run, so in the end it's the score.
pub fn Replay.judge(self, schedule: Schedule, store: Storage, to_beat: Score) -> Verdict {
  claim is_verdict(result, to_beat, schedule, @stream, store, @seasons)

  var known: Known = List.filled(schedule.steps.size + 1, List.filled(@demands.size, none))

  // The driest season is likely to be the worst, so it alone settles most candidates.
  var limit = Score {
    worst: @full_days_replayed(@driest, schedule, store, edit known),
    total: @days.sum(days => days.size),
  }

  for at, days in @days {
    invariant limit.total
      == @seasons[..at].sum(season => days_supplied(schedule, @stream, store, season.days))
        + @days[at..].sum(each => each.size)
    invariant every season in @seasons[..at] {
      limit.worst <= days_supplied(schedule, @stream, store, season.days)
    }

    invariant any season in @seasons {
      limit.worst == days_supplied(schedule, @stream, store, season.days)
    }

    prove @seasons[at..].sum(season => days_supplied(schedule, @stream, store, season.days))
      <= @days[at..].sum(each => each.size)
    prove @seasons.sum(season => days_supplied(schedule, @stream, store, season.days))
      <= limit.total
    if not limit.exceeds(to_beat) { return :beaten(limit) }
    full = @full_days_replayed(at, schedule, store, edit known)
    limit = Score { worst: min(limit.worst, full), total: limit.total - (days.size - full) }
  }

  if limit.exceeds(to_beat) { :better(limit) } else { :beaten(limit) }
}

// The days of one season that the turbine and the battery fully supply.
fn Replay.full_days_replayed(
  self,
  at: Size,
  schedule: Schedule,
  store: Storage,
  edit known: Known,
) -> Size {
  proved require at < @days.size, is_right(known, schedule, store, @demands)
  claim is_right(known, schedule, store, @demands)
  claim result == days_supplied(schedule, @stream, store, @seasons[at].days)

  var full = 0, stored: Charge = 0
  for done, day in @days[at] {
    invariant is_right(known, schedule, store, @demands)
    invariant stored == charge_left(schedule, @stream, store, @seasons[at].days[..done])
    invariant full == days_supplied(schedule, @stream, store, @seasons[at].days[..done])

    open = schedule.open_at(@stream, day.flow)
    edit entry = known[open][day.demand]
    effect = entry else store.effect(schedule.watts_with(open), @demands[day.demand])
    if entry is none { entry = effect }
    if stored >= effect.needed { full += 1 }
    stored = effect.charge_after(stored)
  }

  full
}
