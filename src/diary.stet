// One design's days as CSV, from which anyone can check what stays in the stream and the battery.
import csv
import ./operation
import ./search { Design }
import ./seasons { Season }

pub fn text(design: Design, seasons: [Season]) -> Text {
  var out = csv.Writer.for_programs(',', line_ending: :lf)
  out.write_row([
    "date", "stream_l_s", "nozzles", "taken_l_s", "left_l_s", "watts", "demand_watts", "supply",
    "direct_wh", "battery_wh", "generator_wh", "stored_wh", "drinking_l_s",
  ])
  for season in seasons {
    log = operation.run_season(design.schedule, design.stream, design.storage(), season)
    for i, day in season.days {
      outcome = log[i].outcome
      energy = log[i].balance.energy
      out.write_row([
        "{day.date}",
        "{design.stream.flow(day.gauged)}",
        "{outcome.nozzles}",
        "{outcome.taken}",
        "{outcome.left}",
        "{outcome.watts}",
        "{day.demand.peak()}",
        energy.supply().name,
        "{energy.direct}",
        "{energy.battery}",
        "{energy.generator}",
        "{log[i].balance.stored}",
        "{outcome.drinking}",
      ])
    }
  }

  out.take_text()
}
