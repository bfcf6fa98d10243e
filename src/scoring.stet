// Counts a candidate's fully supplied days, since running every hour for every candidate would take
// too long. With no battery the order of the days doesn't matter, so a binary search does it. With
// one, replay.stet does. Most candidates aren't counted at all, as ceilings.stet shows that they're
// beaten.
part ceilings, proofs/scoring

import ./demand { Load }
import ./operation { can_supply, days_supplied }
import ./replay { Replay }
import ./schedule { Schedule, Step }
import ./seasons { Day, Season }
import ./shortlist { Score }
import ./storage { Storage }
import ./stream { Stream }
import ./units { LitresPerSecond, Watts }
import ./verdict { Verdict, is_limit, is_score, is_verdict }

// The answer is the score if that's better than `to_beat`, and none if it isn't.
spec fn is_score_above(
  answer: Score?,
  to_beat: Score,
  schedule: Schedule,
  stream: Stream,
  store: Storage,
  seasons: [Season],
) -> Bool {
  if answer is some(score) {
    is_score(score, schedule, stream, store, seasons) and score.exceeds(to_beat)
  } else {
    every score: Score {
      if is_score(score, schedule, stream, store, seasons) { not score.exceeds(to_beat) }
    }
  }
}

spec fn supplied_unaided(schedule: Schedule, stream: Stream, season: Season) -> Int {
  season.days.count(day => can_supply(schedule, stream, day))
}

// The days of one season that have the same highest hour, with their flows at the intake in order.
type Group { demand: Watts, flows: List<LitresPerSecond> }
  claim @flows.is_sorted()

spec fn supplied_in(group: Group, schedule: Schedule, stream: Stream) -> Int {
  group.flows.count(flow => any step in schedule.steps {
    step.watts >= group.demand
      and step.draw.units + stream.reserve.units + stream.drinking.units <= flow.units
  })
}

// For any schedule, counting in these groups gives what counting the season's days does.
spec fn are_groups_of(groups: [Group], stream: Stream, season: Season) -> Bool {
  every schedule: Schedule {
    groups.sum(group => supplied_in(group, schedule, stream))
      == supplied_unaided(schedule, stream, season)
  }
}

pub type Scorer {
  pub readonly stream: Stream,
  pub readonly seasons: ProofOnly<List<Season>>,
  groups: List<List<Group>>,
  replay: Replay,
  ceilings: Map<Family, Ceiling?>,  // none if the family has had just one candidate
}
  claim @replay.stream == @stream and @replay.seasons == @seasons
  claim @groups.size == @seasons.size
  claim every i, season in @seasons { are_groups_of(@groups[i], @stream, season) }
  claim every family, known in @ceilings {
    if known is some(ceiling) {
      is_limit(ceiling.verdict.limit(), ceiling.schedule, @stream, family.store, @seasons)
    }
  }

pub fn Scorer.new(stream: Stream, seasons: List<Season>) -> Scorer {
  claim result.stream == stream and result.seasons == seasons

  Scorer {
    stream,
    seasons: proof_only(seasons),
    groups: seasons.map(season => groups(stream, season)),
    replay: Replay(stream, seasons),
    ceilings: Map(),
  }
}

fn groups(stream: Stream, season: Season) -> List<Group> {
  claim are_groups_of(result, stream, season)

  by_demand = season.days.group_by(day => day.demand.peak())
  all = by_demand.entry_list().map(entry => group(stream, entry.key, entry.value))
  prove every schedule: Schedule {
    all.sum(each => supplied_in(each, schedule, stream))
      == supplied_unaided(schedule, stream, season)
  } by {
    sum_by_groups(
      season.days,
      day => day.demand.peak(),
      by_demand,
      day => Int(can_supply(schedule, stream, day)),
    )
    prove every i, entry in by_demand.entry_list() {
      supplied_in(all[i], schedule, stream)
        == entry.value.sum(day => Int(can_supply(schedule, stream, day)))
    }

    prove all.sum(each => supplied_in(each, schedule, stream)) == by_demand.entry_list()
      .sum(entry => entry.value.sum(day => Int(can_supply(schedule, stream, day))))
  }

  all
}

fn group(stream: Stream, demand: Watts, days: [Day]) -> Group {
  claim if days.all(day => day.demand.peak() == demand) {
    every schedule: Schedule {
      supplied_in(result, schedule, stream) == days.count(day => can_supply(schedule, stream, day))
    }
  }

  Group { demand, flows: days.map(day => stream.flow(day.gauged)).sorted() }
}

pub fn Scorer.score_above(edit self, schedule: Schedule, store: Storage, to_beat: Score) -> Score? {
  claim is_score_above(result, to_beat, schedule, @stream, store, @seasons)

  if @dismisses(schedule, store, to_beat) { return none }
  if @judge(schedule, store, to_beat) is :better(score) { score } else { none }
}

fn Scorer.judge(self, schedule: Schedule, store: Storage, to_beat: Score) -> Verdict {
  claim is_verdict(result, to_beat, schedule, @stream, store, @seasons)

  if store.capacity > 0 { return @replay.judge(schedule, store, to_beat) }

  counts = @groups.map(season => full_days_unaided(season, schedule, @stream))
  prove every i, season in @seasons {
    counts[i] == days_supplied(schedule, @stream, store, season.days)
  } by {
    with_no_capacity(schedule, @stream, store, season.days)
  }

  score = Score { worst: counts.min() else panic("there's a season"), total: counts.sum() }
  if score.exceeds(to_beat) { :better(score) } else { :beaten(score) }
}

// The days of one season that the turbine fully supplies with no battery.
fn full_days_unaided(groups: [Group], schedule: Schedule, stream: Stream) -> Size {
  claim result == groups.sum(group => supplied_in(group, schedule, stream))

  var days = 0
  for group in groups { days += full_days_in_group(group, schedule, stream) }
  days
}

fn full_days_in_group(group: Group, schedule: Schedule, stream: Stream) -> Size {
  claim result == supplied_in(group, schedule, stream)

  needed = least_flow(schedule, stream, group.demand) else return 0
  group.flows.size - group.flows.partition_point(flow => flow < needed)
}

// The least flow at the intake at which the demand is met.
fn least_flow(schedule: Schedule, stream: Stream, demand: Watts) -> LitresPerSecond? {
  claim (result is none) == not schedule.steps.any(step => step.watts >= demand)
  claim if result is some(least) {
    (any step in schedule.steps {
      step.watts >= demand
        and least.units == step.draw.units + stream.reserve.units + stream.drinking.units
    })
      and every step in schedule.steps {
        if step.watts >= demand {
          least.units <= step.draw.units + stream.reserve.units + stream.drinking.units
        }
      }
  }

  var least: LitresPerSecond? = none
  for step in schedule.steps {
    if step.watts < demand { continue }
    needed = stream.needed_for(step.draw)
    least = min(least else needed, needed)
  }

  least
}
