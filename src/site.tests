import ./samples { date }

fn problem(original: Str, replacement: Str) -> Text {
  _ = read(samples.site_text.replace(original, replacement)) catch e { return e.message }
  "none"
}

test "each period's demand lasts until the next begins" {
  hut = samples.summer_hut()
  expect date("2024-07-01").through(date("2024-07-04")).map(day => hut.demand_on(day))
    == [500, 500, 900, 900]
  expect hut.season_in(2024) == (date("2024-07-01"), date("2024-07-04"))
}

test "a winter season runs into the next year" {
  hut = samples.winter_hut()
  days = ["2023-12-30", "2024-01-01", "2024-01-02", "2024-02-29"]
  expect days.map(day => hut.demand_on(date(day))) == [500, 500, 900, 900]
  expect hut.season_in(2023) == (date("2023-12-30"), date("2024-03-01"))
}

test "every open day needs one demand" {
  expect problem(`"opens": "07-01"`, `"opens": "06-30"`)
    == "demand has to begin on the day that the hut opens"
  expect problem("07-03", each("07-01", "06-30", "07-05"))
    == "demand has to be in order, and within the season"
  expect problem("07-03", "07-04") == "none"
}

test "a missing, misspelled or impossible setting is refused" {
  expect problem(`"reserved_flow_l_s": 1,`, "") == `"reserved_flow_l_s": is needed`
  expect problem("surge_allowance_bar", "surge").contains("surge")
  expect problem(`"max_nozzles"`, `"winter_reserve": 5, "max_nozzles"`)
    == "line 5: the name at column 29 isn't allowed here"
  expect problem(`_bar": 2`, `_bar": -2`) == `"surge_allowance_bar": must be from 0 to 10000`
  expect problem("500", "0") == `"demand[0].watts": must be at least 1`
  expect problem("07-04", each("02-29", "13-01", "4 July"))
    == `"closes": must be a month and a day that every year has, as in 06-15`
}
