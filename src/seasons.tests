import ./samples { date }

// Gives each of these spans of days a flow of 5 L/s.
fn flows_for(spans: [(Str, Str)]) -> Text {
  var text = "date,flow_l_s\n"
  for (first, last) in spans {
    for day in date(first).through(date(last)) { text.add("{day},5\n") }
  }

  text
}

fn problem(text: Str) -> Text {
  _ = read_history(text, samples.summer_hut()) catch e { return e.message }
  "none"
}

test "keeps the open days in order, however the file is ordered and written" {
  text = "date;flow_l_s\n4.7.2024;4,5\n02.07.2024;2\n2024-06-30;\n2024-07-01;1\n03.07.2024;0\n05.07.2024;9\n"
  expect read_history(text, samples.summer_hut()).seasons.map(season => season.days) == [
    [
      Day { date: date("2024-07-01"), gauged: 1, demand: Demand.steady(500) },
      Day { date: date("2024-07-02"), gauged: 2, demand: Demand.steady(500) },
      Day { date: date("2024-07-03"), gauged: 0, demand: Demand.steady(900) },
      Day { date: date("2024-07-04"), gauged: 4.5, demand: Demand.steady(900) },
    ],
  ]
}

test "a leap day lengthens a winter season" {
  history = read_history(flows_for([("2022-12-30", "2024-03-01")]), samples.winter_hut())
  expect history.seasons.map(season => season.days.size) == [62, 63]
  expect history.left_out.is_empty()
}

test "a season that the flows begin in, end in or skip is left out, and named" {
  text = flows_for([("2020-07-02", "2021-12-31"), ("2023-01-01", "2024-07-03")])
  history = read_history(text, samples.summer_hut())
  expect history.seasons.map(season => season.opens.year) == [2021, 2023]
  expect history.left_out.map(span => span.0.year) == [2020, 2022, 2024]
}

test "refuses flows with a gap, a repeat or no whole season" {
  gap = flows_for([("2024-07-01", "2024-07-02"), ("2024-07-04", "2024-07-04")])
  expect problem(gap + each("", "2024-07-03,\n"))
    == "the hut is open on 2024-07-03, which has no flow"
  expect problem(gap + "2024-07-02,6\n") == "2024-07-02 has two flows"
  expect problem(gap + "2024-07-03,-1\n") == "flow_l_s: must be from 0 to 1000000000, on line 5"
  expect problem(gap + each("03.07.24,1\n", "2024-02-30,1\n"))
    == "date: must be a date, as in 2024-06-15 or 15.06.2024, on line 5"
  expect problem(flows_for([])) == "there are no flows"
  expect problem(flows_for([("2024-07-01", "2024-07-03")]))
    == "the flows from 2024-07-01 to 2024-07-03 cover no whole season, 07-01 to 07-04"
}

test "the calendar's first and last years can be read" {
  text = flows_for([("0000-01-01", "0000-01-01"), ("9999-12-31", "9999-12-31")])
  expect read_history(text, samples.winter_hut()) fails Invalid { .. }
}

// The summer hut is open from 1 to 4 July.
test "a season is studied if the flows span it, and named if they only touch it" {
  first = each(0..=5)
  last = each(0..=5)
  days = ["06-30", "07-01", "07-02", "07-03", "07-04", "07-05"]
  text = flows_for([("2022-{days[first]}", "2024-{days[last]}")])
  history = read_history(text, samples.summer_hut())
  studied = history.seasons.map(season => season.opens.year)
  named = history.left_out.map(span => span.0.year)
  expect studied.has(2022) == (first <= 1) and named.has(2022) == (2 <= first <= 4)
  expect studied.has(2024) == (last >= 4) and named.has(2024) == (1 <= last <= 3)
  expect studied.count(year => year == 2023) == 1
}

test "a winter season that opened in the year before the first flow is named" {
  history = read_history(flows_for([("2023-01-15", "2024-03-01")]), samples.winter_hut())
  expect history.left_out == [(date("2022-12-30"), date("2023-03-01"))]
}

test "a first or last season whose flows are all blank is named" {
  year = each(2022, 2024)
  blanks = flows_for([("{year}-07-01", "{year}-07-04")]).replace(",5", ",").lines()[1..].join("\n")
  history = read_history(flows_for([("2023-07-01", "2023-07-04")]) + blanks, samples.summer_hut())
  expect history.left_out == [(date("{year}-07-01"), date("{year}-07-04"))]
}

// Each pattern has a mark for 1 to 4 July: a flow, a blank flow or no row.
test "each season that the file has a row for is studied, named or refused" {
  patterns = ["5555", "bbbb", "----", "-b--", "b555", "555b", "--55", "5b55"]
  years = [(2022, each(patterns)), (2023, each(patterns)), (2024, each(patterns))]
  var text = "date,flow_l_s\n"
  for (year, pattern) in years {
    for i, mark in pattern.bytes {
      if mark != '-' {
        text.add("{year}-07-0{i + 1},{if mark == '5' { "5" } else { "" }}\n")
      }
    }
  }

  history = read_history(text, samples.summer_hut()) catch _ {
    // It's refused only for a season that has some of its flows, or for want of a whole one.
    expect years.any(((_, pattern)) => 0 < pattern.count("5") < 4)
      or years.all(((_, pattern)) => pattern != "5555")
    return
  }

  for (year, pattern) in years {
    is_studied = history.seasons.any(season => season.opens.year == year)
    is_named = history.left_out.any(span => span.0.year == year)
    expect is_studied == (pattern == "5555")
    if pattern != "----" { expect is_named != is_studied }
  }
}
