import ./samples { date }

fn problem(original: Str, replacement: Str) -> Text {
  _ = read(samples.site_text.replace(original, replacement)) catch e { return e.message }
  "none"
}

test "each period's demand lasts until the next begins" {
  hut = samples.summer_hut()
  expect date("2024-07-01").through(date("2024-07-04")).map(day => hut.demand_on(day))
    == [500, 500, 900, 900].map(watts => Demand.steady(watts))
  expect hut.season_in(2024) == (date("2024-07-01"), date("2024-07-04"))
}

test "a winter season runs into the next year" {
  hut = samples.winter_hut()
  days = ["2023-12-30", "2024-01-01", "2024-01-02", "2024-02-29"]
  expect days.map(day => hut.demand_on(date(day)))
    == [500, 500, 900, 900].map(watts => Demand.steady(watts))
  expect hut.season_in(2023) == (date("2023-12-30"), date("2024-03-01"))
}

test "every open day needs one demand" {
  expect problem(`"opens": "07-01"`, `"opens": "06-30"`)
    == "demand has to begin on the day that the hut opens"
  expect problem("07-03", each("07-01", "06-30", "07-05"))
    == "demand has to be in order, and within the season"
  expect problem("07-03", "07-04") == "none"
}

test "a missing, misspelled or impossible setting is refused" {
  expect problem(`"reserved_flow_l_s": 1,`, "") == `"reserved_flow_l_s": is needed`
  expect problem("surge_allowance_bar", "surge").contains("surge")
  expect problem(`"max_nozzles"`, `"winter_reserve": 5, "max_nozzles"`)
    == "line 5: the name at column 29 isn't allowed here"
  expect problem(`_bar": 2`, `_bar": -2`) == `"surge_allowance_bar": must be from 0 to 10000`
  expect problem("500", "0") == `"demand[0].watts": must be at least 1`
  expect problem("07-04", each("02-29", "13-01", "4 July"))
    == `"closes": must be a month and a day that every year has, as in 06-15`
}

test "a period may have a demand for each hour" {
  meals = samples.meals()
  hut = read(
    samples.site_text.replace(`"watts": 900`, `"hourly_watts": ` + json.encode(meals.hours))
  )
  expect hut.demand_on(date("2024-07-02")) == Demand.steady(500)
  expect hut.demand_on(date("2024-07-03")) == meals
  expect meals.peak() == 3000
}

// The last hours are as given, after 22 in which the hut needs nothing.
fn hourly_problem(last_hours: Str) -> Text {
  problem(`"watts": 900`, `"hourly_watts": [` + "0, ".repeat(22) + last_hours + "]")
}

test "hourly watts are 24 whole numbers, none negative and not all zero" {
  expect hourly_problem("0, 1") == "none"
  expect hourly_problem(each("1", "1, 1, 1"))
    == `"demand[1].hourly_watts": must have 24 numbers, one for each hour`
  expect hourly_problem("0, 0") == `"demand[1].hourly_watts": can't all be zero`
  expect hourly_problem("5, -1") == `"demand[1].hourly_watts[23]": can't be negative`
  expect hourly_problem(each("5, 1.5", "5, null", `5, "1"`))
    .starts_with(`"demand[1].hourly_watts[23]": `)
}

test "a period has one kind of demand" {
  both = `, "watts": 900, "hourly_watts": ` + json.encode(samples.meals().hours)
  expect problem(`, "watts": 900`, each("", both))
    == `"demand[1]": needs either watts or hourly_watts, and not both`
}

fn with_drinking(written: Str) -> Text { `"drinking_water_l_s": ` + written + `, "max_nozzles"` }

test "the drinking water is 0 if it's left out" {
  expect samples.summer_hut().drinking == 0
  hut = read(samples.site_text.replace(`"max_nozzles"`, with_drinking(each("0.125", "0.1250"))))
  expect hut == Site { ..samples.summer_hut(), drinking: 0.125 }
}

test "a mistake in the drinking water names the setting" {
  written =
    each("-0.001", "0.0005", "1000000000.001", "1e30", "null", "true", `"lots"`, `""`, "[1]")
  expect problem(`"max_nozzles"`, with_drinking(written)).starts_with(`"drinking_water_l_s": `)
}
