import ./samples

fn score(flows: [Str]) -> Score {
  hut = samples.summer_hut()
  var text = "date,flow_l_s\n"
  for i, flow in flows { text.add("{2023 + i / 4}-07-0{i % 4 + 1},{flow}\n") }
  history = seasons.read_history(text, hut) catch e { panic("the flows are valid") }

  var schedule = Schedule.new()
  while schedule.add_nozzle(samples.steady_slope(), samples.nozzle(6), hut) {}
  Scorer(Stream { share: 100, reserve: 1 }, history.seasons).score(schedule, Storage.of(none))
}

// The first two days need one nozzle and 2.269 L/s, and the others need two and 3.288 L/s.
test "a day with just enough water counts, and one with a millilitre less doesn't" {
  expect score(["2.269", "2.269", "3.288", "3.288", "9", "2.268", "3.287", "9"])
    == Score { worst: 2, total: 6 }
}
