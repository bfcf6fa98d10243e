// One design's days as CSV, from which anyone can check what stays in the stream.
import csv
import ./search { Design }
import ./seasons { Season }

pub fn text(design: Design, seasons: [Season]) -> Text {
  var out = csv.Writer.for_programs(',', line_ending: :lf)
  out.write_row([
    "date", "stream_l_s", "nozzles", "taken_l_s", "left_l_s", "watts", "demand_watts", "supply",
  ])
  for season in seasons {
    for day in season.days {
      flow = design.stream.flow(day.gauged)
      outcome = design.schedule.run(design.stream, day)
      out.write_row([
        "{day.date}",
        "{flow}",
        "{outcome.nozzles}",
        "{outcome.taken}",
        "{flow - outcome.taken}",
        "{outcome.watts}",
        "{day.demand.peak()}",
        outcome.supply.name,
      ])
    }
  }

  out.take_text()
}
