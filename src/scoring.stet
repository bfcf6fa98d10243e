// Counts a schedule's fully supplied days by binary search, since going through every day for
// every candidate would take too long.
import ./operation { Schedule, Stream }
import ./seasons { Season }
import ./shortlist { Score }
import ./units { LitresPerSecond, Watts }

// The days of one season that have the same demand, with their flows at the intake in order.
data Group { demand: Watts, flows: List<LitresPerSecond> }

pub type Scorer { stream: Stream, seasons: List<List<Group>> }

pub fn Scorer.new(stream: Stream, seasons: [Season]) -> Scorer {
  Scorer { stream, seasons: seasons.map(season => groups(stream, season)) }
}

fn groups(stream: Stream, season: Season) -> List<Group> {
  season.days.group_by(day => day.demand).map((demand, days) => {
    Group { demand, flows: days.map(day => stream.flow(day.gauged)).sorted() }
  })
}

pub fn Scorer.score(self, schedule: Schedule) -> Score {
  counts = @seasons.map(season => season.sum(group => @full_days(schedule, group)))
  Score { worst: counts.min() else panic("there's a season"), total: counts.sum() }
}

// More power takes more water, so the first step that meets the demand needs the least.
fn Scorer.full_days(self, schedule: Schedule, group: Group) -> Size {
  enough = schedule.steps.first_where(step => step.watts >= group.demand) else return 0
  needed = @stream.needed_for(enough)
  group.flows.size - group.flows.partition_point(flow => flow < needed)
}
