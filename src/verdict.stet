// What comes of counting a candidate's days against a score to beat, however they're counted.
import ./operation { days_supplied }
import ./schedule { Schedule }
import ./seasons { Season }
import ./shortlist { Score }
import ./storage { Storage }
import ./stream { Stream }

// A count may stop as soon as the candidate is sure to be beaten, and then it has only a limit.
pub type Verdict = better(score: Score) | beaten(limit: Score)

// The most that the candidate may score.
pub fn Verdict.limit(self) -> Score {
  match self {
    :better(score) => score
    :beaten(limit) => limit
  }
}

// The score is what counting every day of every season gives.
pub spec fn is_score(
  score: Score,
  schedule: Schedule,
  stream: Stream,
  store: Storage,
  seasons: [Season],
) -> Bool {
  opaque
  score.total == seasons.sum(season => days_supplied(schedule, stream, store, season.days))
    and every season in seasons {
      score.worst <= days_supplied(schedule, stream, store, season.days)
    }
    and any season in seasons {
      score.worst == days_supplied(schedule, stream, store, season.days)
    }
}

// Neither the worst season nor all seasons together have more days than `limit` says.
pub spec fn is_limit(
  limit: Score,
  schedule: Schedule,
  stream: Stream,
  store: Storage,
  seasons: [Season],
) -> Bool {
  seasons.sum(season => days_supplied(schedule, stream, store, season.days)) <= limit.total
    and any season in seasons {
      days_supplied(schedule, stream, store, season.days) <= limit.worst
    }
}

// The verdict's limit holds. A better score is exact, and a beaten one can't exceed `to_beat`.
pub spec fn is_verdict(
  verdict: Verdict,
  to_beat: Score,
  schedule: Schedule,
  stream: Stream,
  store: Storage,
  seasons: [Season],
) -> Bool {
  is_limit(verdict.limit(), schedule, stream, store, seasons) and match verdict {
    :better(score) => score.exceeds(to_beat) and is_score(score, schedule, stream, store, seasons)
    :beaten(limit) => not limit.exceeds(to_beat)
  }
}
