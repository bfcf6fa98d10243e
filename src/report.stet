// The study as text for the association to read.
import printf
import unicode
import ./bill { Bill }
import ./obstacles { Obstacle, Rejection }
import ./penstock { Penstock }
import ./search { Design, Project, Proposal }
import ./seasons { Season }
import ./tally { Tally }
import ./units { Bar, Euros, Flow }

type Hundredths = Decimal(2)

pub fn euros(amount: Euros) -> Text { amount.text().with_commas() }

fn bar(pressure: Bar) -> Text { pressure.text().without_trailing_zeros() }

fn litres_per_second(flow: Flow) -> Text { "{flow.text().without_trailing_zeros()} L/s" }

fn kilowatt_hours(watt_hours: i128) -> Text {
  "{watt_hours / 1000}.{Int(watt_hours % 1000).zero_pad(3)}"
}

// A pressure that a pipe has to hold is never shown as less than it is.
fn bar_rounded_up(pressure: Bar) -> Text {
  rounded = Hundredths.from_decimal(pressure, :ceiling) else panic("dropping places can't overflow")
  rounded.text()
}

pub fn seasons_studied(project: Project) -> Text {
  hut = project.hut
  history = project.history
  var text = "Open from {hut.opens} to {hut.closes}, with flows for {history.seasons.size.with_noun("season", "seasons")}.\n"
  for (opens, closes) in history.left_out {
    text.add("The season from {opens} to {closes} is left out, as the flows don't cover it.\n")
  }

  text
}

fn explanation(obstacle: Obstacle) -> Text {
  match obstacle {
    :barrier(point) => "the ground at {point.distance} m isn't below it"
    :pressure(needed) => "no pipe in the catalog is rated for {bar_rounded_up(needed)} bar"
    :no_jet => "every pipe would suck air, be narrower than the jet or give no power"
    :power(most_watts) => "it gives at most {most_watts} W, which is less than the demand"
    :water => "the stream never has enough water above the reserve"
    :power_or_water(most_watts) =>
      "it gives at most {most_watts} W, and lacks water on the days that need no more"
  }
}

pub fn rejections(rejected: [Rejection]) -> Text {
  var text = ""
  for each in rejected {
    name = printf.replace_control_chars(each.intake.name)
    text.add("Intake {name} is ruled out: {explanation(each.obstacle)}.\n")
  }

  text
}

pub fn design_list(proposals: [Proposal]) -> Text {
  var rows: List<List<Text>> = [
    [
      "No.", "EUR", "Intake", "Pipe mm", "Nozzles", "Battery", "Full", "Partly", "Idle",
      "Full in all", "Generator kWh",
    ],
  ]
  for i, proposal in proposals {
    design = proposal.design
    var sizes = design.penstock.sections.map(section => "{section.pipe.size}")
    sizes.dedup()
    worst = proposal.worst_season()
    rows.push([
      "{i + 1}",
      euros(design.bill.total),
      design.penstock.route.intake.name,
      sizes.join("/"),
      "{design.schedule.steps.size} x {design.nozzle.name}",
      design.battery?.name else "none",
      "{worst.full}",
      "{worst.partial}",
      "{worst.idle}",
      "{proposal.score.total}",
      "{(proposal.most_generated() + 999) / 1000}",
    ])
  }

  "\nDesigns by cost, with the days supplied in their worst season\n" + unicode.format_table(rows, [
    :right,
    :right,
    :left,
    :left,
    :left,
    :left,
    :right,
    :right,
    :right,
    :right,
    :right,
  ])
}

pub fn design_details(number: Int, proposal: Proposal, project: Project) -> Text {
  design = proposal.design
  route = design.penstock.route
  name = printf.replace_control_chars(route.intake.name)
  fall = route.drop(route.end())
  length = route.length(0, route.end())
  "\nDesign {number}: intake {name}, with a fall of {fall} m over {length} m of pipe\n"
    + sections(design.penstock)
    + nozzle_schedule(design)
    + season_tallies(proposal.tallies, project.history.seasons)
    + season_shortages(proposal.tallies, project.history.seasons)
    + season_energies(proposal.tallies, project.history.seasons)
    + materials(design.bill)
}

fn sections(laid: Penstock) -> Text {
  points = laid.route.points
  var rows: List<List<Text>> = [["Pipe", "From m", "To m", "Needs bar", "Rated bar"]]
  for section in laid.sections {
    rows.push([
      section.pipe.label(),
      "{points[section.from].distance}",
      "{points[section.to].distance}",
      bar_rounded_up(penstock.needed_rating(laid.route, section.from, section.to, laid.surge)),
      bar(section.pipe.rating),
    ])
  }

  labeled_figures("Pipe sections, allowing {bar(laid.surge)} bar for surge", rows)
}

fn nozzle_schedule(design: Design) -> Text {
  var rows: List<List<Text>> = [
    ["Open", "Stream from L/s", "Takes L/s", "Friction m", "Jet m/s", "Watts"],
  ]
  for i, step in design.schedule.steps {
    rows.push([
      "{i + 1}",
      "{design.stream.needed_for(step.draw)}",
      "{step.draw}",
      step.friction.to_fixed(1),
      step.speed.to_fixed(1),
      "{step.watts}",
    ])
  }

  stream = design.stream
  var left = "{litres_per_second(stream.reserve)} in the stream"
  if stream.drinking > 0 {
    left.add(" and {litres_per_second(stream.drinking)} for drinking")
  }

  labeled_figures("Nozzles to open by the flow at the intake, leaving {left}", rows)
}

fn season_tallies(tallies: [Tally], seasons: [Season]) -> Text {
  var rows: List<List<Text>> = [["Opening", "Full", "Partly", "Idle", "Days"]]
  for i, season in seasons {
    tally = tallies[i]
    rows.push([
      "{season.opens}",
      "{tally.full}",
      "{tally.partial}",
      "{tally.idle}",
      "{season.days.size}",
    ])
  }

  labeled_figures("Days supplied in each season", rows)
}

fn season_shortages(tallies: [Tally], seasons: [Season]) -> Text {
  if tallies.all(tally => tally.short_of_water == 0) { return "" }

  var rows: List<List<Text>> = [["Opening", "Short", "With none"]]
  for i, season in seasons {
    rows.push(["{season.opens}", "{tallies[i].short_of_water}", "{tallies[i].without_water}"])
  }

  labeled_figures("Days short of drinking water in each season", rows)
}

fn season_energies(tallies: [Tally], seasons: [Season]) -> Text {
  var rows: List<List<Text>> = [["Opening", "Needed", "Direct", "Battery", "Generator"]]
  for i, season in seasons {
    energy = tallies[i].energy
    rows.push([
      "{season.opens}",
      kilowatt_hours(energy.total()),
      kilowatt_hours(energy.direct),
      kilowatt_hours(energy.battery),
      kilowatt_hours(energy.generator),
    ])
  }

  labeled_figures("Energy in each season, in kWh", rows)
}

fn materials(bill: Bill) -> Text {
  var rows: List<List<Text>> = [["Item", "Quantity", "EUR each", "EUR"]]
  for line in bill.lines {
    quantity = if line.item is :pipe(_) { "{line.quantity} m" } else { "{line.quantity}" }
    rows.push([line.item.label(), quantity, euros(line.price), euros(line.amount())])
  }

  rows.push(["Total", "", "", euros(bill.total)])
  labeled_figures("Bill of materials", rows)
}

// A table whose first column has labels, and whose others have numbers.
fn labeled_figures(title: Str, rows: [List<Text>]) -> Text {
  var alignments = List.filled(rows[0].size, unicode.Align.right)
  alignments[0] = :left
  "\n{title}\n{unicode.format_table(rows, alignments)}"
}
