import ./samples { Level }
import ./site
import ./tally { Tally }
import ./units { Flow }

const sample_stream = Stream { share: 100, reserve: 1, drinking: 0 }

fn score(
  flows: [Flow],
  store: Storage = Storage.of(none),
  to_beat: Score = shortlist.no_days,
) -> Score? {
  var scorer = Scorer(sample_stream, samples.history(flows).seasons)
  scorer.score_above(samples.schedule(samples.nozzle(6)), store, to_beat)
}

// The first two days need one nozzle and 2.269 L/s, and the others need two and 3.288 L/s.
test "a day with just enough water counts, and one with a millilitre less doesn't" {
  expect score([2.269, 2.269, 3.288, 3.288, 9, 2.268, 3.287, 9]) == Score { worst: 2, total: 6 }
}

// The battery carries a dry second day, but has nothing for a dry first one.
test "a score is given just if it exceeds the one to beat, wherever the worst season is" {
  store = Storage { capacity: 20_000, power: 1000, efficiency: 90 }
  seasons: [[Flow; 4]; 3] = [[9, 0, 9, 9], [9, 9, 9, 9], [0, 0, 9, 9]]
  first = each(0..3)
  flows = List.filled_by(12, i => seasons[(first + i / 4) % 3][i % 4])
  to_beat = Score { worst: each(0..=4), total: each(0..=12) }
  expected = Score { worst: 2, total: 10 }
  expect score(flows, store, to_beat) == if expected.exceeds(to_beat) { expected } else { none }
}

// These differ by a few percent, so many share a family. With one nozzle open they give about the
// last two days' 900 W.
data Candidate { jet: Level, efficiency: Level, has_battery: Bool, worst: Level, total: Level }

fn Candidate.schedule(self) -> Schedule {
  hut = site.Site {
    ..samples.summer_hut(),
    efficiency: units.Percent.units(6600 + @efficiency * 30),
  }

  samples.schedule(samples.nozzle(units.Millimetres.units(59_600 + @jet * 60)), hut, most: 2)
}

// The flows lie around what one nozzle needs, and what two do.
test "earlier candidates never change a later one's score" (
  levels: [Level; 8],
  candidates: [Candidate; 24],
) {
  flows: List<Flow> =
    levels.map(level => LitresPerSecond.units(2245 + level / 8 * 1010 + level % 8 * 9))
  history = samples.history(flows).seasons
  var scorer = Scorer(sample_stream, history)
  for candidate in candidates {
    schedule = candidate.schedule()
    store = Storage { capacity: Int(candidate.has_battery) * 500, power: 100, efficiency: 90 }
    days = history.map(season => Tally.of(schedule, sample_stream, store, season).full)
    counted = Score { worst: days.min() else panic("there's a season"), total: days.sum() }

    drawn = Score { worst: candidate.worst % 5, total: candidate.total % 9 }
    just_below = Score { ..counted, total: max(counted.total - 1, 0) }
    for to_beat in [just_below, counted, drawn] {
      expect scorer.score_above(schedule, store, to_beat)
        == if counted.exceeds(to_beat) { counted } else { none }
    }
  }
}
