import ./samples

fn score(
  flows: [Str],
  store: Storage = Storage.of(none),
  to_beat: Score = shortlist.no_days,
) -> Score? {
  hut = samples.summer_hut()
  var text = "date,flow_l_s\n"
  for i, flow in flows { text.add("{2023 + i / 4}-07-0{i % 4 + 1},{flow}\n") }
  history = seasons.read_history(text, hut) catch e { panic("the flows are valid") }

  var schedule = Schedule.new()
  while schedule.add_nozzle(samples.steady_slope(), samples.nozzle(6), hut) {}
  stream = Stream { share: 100, reserve: 1, drinking: 0 }
  Scorer(stream, history.seasons).score_above(schedule, store, to_beat)
}

// The first two days need one nozzle and 2.269 L/s, and the others need two and 3.288 L/s.
test "a day with just enough water counts, and one with a millilitre less doesn't" {
  expect score(["2.269", "2.269", "3.288", "3.288", "9", "2.268", "3.287", "9"])
    == Score { worst: 2, total: 6 }
}

// The battery carries a dry second day, but has nothing for a dry first one.
test "a score is given just if it exceeds the one to beat, wherever the worst season is" {
  store = Storage { capacity: 20_000, power: 1000, efficiency: 90 }
  seasons = [["9", "0", "9", "9"], ["9", "9", "9", "9"], ["0", "0", "9", "9"]]
  first = each(0..3)
  flows = List.filled_by(12, i => seasons[(first + i / 4) % 3][i % 4])
  to_beat = Score { worst: each(0..=4), total: each(0..=12) }
  expected = Score { worst: 2, total: 10 }
  expect score(flows, store, to_beat) == if expected.exceeds(to_beat) { expected } else { none }
}
