// Dismisses many candidates by one count. Thousands of pipes give nearly the same schedule, and if
// a slightly better schedule than theirs is beaten, then so are they all.
part of scoring

// Candidates that are much alike. Which ones share a family affects only the time that they take.
data Family { store: Storage, nozzles: Size, first_draw: Int, most_watts: Int }

fn Family.of(schedule: Schedule, store: Storage) -> Family {
  steps = schedule.steps
  Family {
    store,
    nozzles: steps.size,
    first_draw: band(steps[0].draw.units),
    most_watts: band(steps[steps.size - 1].watts),
  }
}

// A float's exponent and its next five bits, so numbers in one band are within about 3% of each
// other.
fn band(number: Int) -> Int { Int(F64(number).bits() >> 47) }

// A 32nd more power is about a band's width, so it reaches the strongest of the family.
const power_margin = 32

// A jet's power goes as the cube of its flow, so a 32nd in power is a 96th in the draw.
const draw_margin = 3 * power_margin

// A made-up schedule, whose steps draw a little less than these and give a little more. Wider
// margins would outdo more of the family, but be beaten less often. They affect only the time.
fn improved(schedule: Schedule) -> Schedule {
  claim outdoes(result, schedule)

  Schedule.of(schedule.steps.map(step => Step {
    ..step,
    draw: LitresPerSecond.units(step.draw.units - step.draw.units / draw_margin),
    watts: step.watts + step.watts / power_margin,
  }))
}

// With any number of nozzles open, the better schedule draws no more than the other and gives no
// less.
fn outdoes(better: Schedule, other: Schedule) -> Bool {
  better.steps.size == other.steps.size and every i, step in other.steps {
    better.steps[i].draw <= step.draw and better.steps[i].watts >= step.watts
  }
}

// A made-up schedule, and how it fared against the score that was to be beaten when it was counted.
data Ceiling { schedule: Schedule, verdict: Verdict }

// Whether a ceiling shows that the schedule is beaten. If none does, it may still be.
fn Scorer.dismisses(edit self, schedule: Schedule, store: Storage, to_beat: Score) -> Bool {
  claim if result {
    is_score_above(none, to_beat, schedule, @stream, store, @seasons)
  }

  // A ceiling takes as long to count as a candidate, so a family of one gets none.
  family = Family.of(schedule, store)
  known = @ceilings.get(family) else {
    @ceilings[family] = none
    return false
  }

  if known is some(ceiling) {
    limit = ceiling.verdict.limit()
    if limit.exceeds(to_beat) {
      // A mere limit may fall if it's counted again, but an exact score won't.
      if ceiling.verdict is :better(_) { return false }
    } else if outdoes(ceiling.schedule, schedule) {
      proof limits_outdone(limit, ceiling.schedule, schedule, @stream, store, @seasons)
      return true
    }
  }

  made_up = improved(schedule)
  verdict = @judge(made_up, store, to_beat)
  proof limits_outdone(verdict.limit(), made_up, schedule, @stream, store, @seasons)
  @ceilings[family] = Ceiling { schedule: made_up, verdict }
  verdict is :beaten(_)
}
