// Cuts the gauge's daily flows into the hut's open seasons.
import csv
import time { Date }
import ./demand { Demand }
import ./input { Invalid }
import ./sheet
import ./site { Site }
import ./units { Flow }

pub data Day { date: Date, gauged: Flow, demand: Demand }

pub type Season {
  pub readonly opens: Date,
  pub readonly closes: Date,
  pub readonly days: List<Day>,
}
  // It has each open day once, in order.
  claim @days.size == @closes.day_number() - @opens.day_number() + 1
  claim every i, day in @days { day.date.day_number() == @opens.day_number() + i }

// `left_out` has the first and last days of each season that the flows begin or end in, or that the
// file skips or leaves blank.
pub data History { seasons: List<Season>, left_out: List<(Date, Date)> } where seasons.size >= 1

// A date as 2024-06-15, or as 15.06.2024, which is how an Austrian spreadsheet saves it.
data WrittenDate { date: Date }

WrittenDate is Shown {
  fn text(self) -> Text { "{@date}" }
}

WrittenDate is FromText {
  misfit = "must be a date, as in 2024-06-15 or 15.06.2024"

  fn read(text: Str) -> WrittenDate? {
    [day, month, year] = text.split('.').list()
      else return WrittenDate { date: try Date.read(text) }
    WrittenDate { date: try Date.read("{year}-{month.pad_start(2, '0')}-{day.pad_start(2, '0')}") }
  }
}

// A blank flow is a day on which the gauge wasn't read.
data Row { date: WrittenDate, flow_l_s: Flow? }

Row is csv.Csv

fn flows_by_date(rows: [Row]) -> Map<Date, Flow> {
  var flows = Map<Date, Flow>()
  for row in rows {
    flow = row.flow_l_s else continue
    if flows.has(row.date.date) { fail Invalid { message: "{row.date} has two flows" } }
    flows[row.date.date] = flow
  }

  flows
}

fn span(dates: [Date]) -> (Date, Date)? { (try dates.min(), try dates.max()) }

// A gap is never filled in or skipped, since it may hide the driest days.
fn whole_season(flows: Map<Date, Flow>, hut: Site, opens: Date, closes: Date) -> Season {
  require opens.day_number() <= closes.day_number()
  claim if succeeds {
    result.opens == opens
      and result.closes == closes
      and every day in result.days { flows.get(day.date) == day.gauged }
      and every day in result.days { site.is_demand(day.demand, day.date, hut) }
  }

  var days = List<Day>()
  for number in opens.day_number()..closes.day_number() + 1 {
    date = Date.from_day_number(number)
    gauged = flows.get(date)
      else fail Invalid { message: "the hut is open on {date}, which has no flow" }
    days.push(Day { date, gauged, demand: hut.demand_on(date) })
  }

  Season { opens, closes, days }
}

pub fn read_history(text: Str, hut: Site) -> History {
  // Each season has the hut's own dates, and each day has its demand.
  claim if succeeds {
    every season in result.seasons {
      site.is_season(season.opens, season.closes, hut)
        and every day in season.days { site.is_demand(day.demand, day.date, hut) }
    }
  }

  rows = sheet.rows<Row>(text)
  flows = flows_by_date(rows)
  (first, last) = span(flows.keys()) else fail Invalid { message: "there are no flows" }

  // A season is named even if all of its rows are blank.
  (first_row, last_row) = span(rows.map(row => row.date.date)) else panic("a flow has a row")

  var seasons = List<Season>(), left_out = List<(Date, Date)>()
  for year in first_row.year - 1..=last_row.year {
    (opens, closes) = hut.season_in(year) else continue
    if closes < first_row or last_row < opens { continue }

    if opens < first or last < closes or not opens.through(closes).any(date => flows.has(date)) {
      left_out.push((opens, closes))
    } else {
      seasons.push(whole_season(flows, hut, opens, closes))
    }
  }

  if seasons.is_empty() {
    fail Invalid {
      message: "the flows from {first} to {last} cover no whole season, {hut.opens} to {hut.closes}",
    }
  }

  History { seasons, left_out }
}
