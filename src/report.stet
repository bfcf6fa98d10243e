// The study as text for the association to read.
import printf
import unicode
import ./bill { Bill }
import ./obstacles { Obstacle, Rejection }
import ./penstock { Penstock }
import ./search { Design, Project, Proposal }
import ./seasons { Season }
import ./tally { Tally }
import ./units { Bar, Euros, Flow }

type Hundredths = Decimal(2)

pub fn euros(amount: Euros) -> Text { amount.text().with_commas() }

fn bar(pressure: Bar) -> Text { pressure.text().without_trailing_zeros() }

fn litres_per_second(flow: Flow) -> Text { "{flow.text().without_trailing_zeros()} L/s" }

fn kilowatt_hours(watt_hours: i128) -> Text {
  "{watt_hours / 1000}.{Int(watt_hours % 1000).zero_pad(3)}"
}

// A pressure that a pipe has to hold is never shown as less than it is.
fn bar_rounded_up(pressure: Bar) -> Text {
  rounded = Hundredths.from_decimal(pressure, :ceiling) else panic("dropping places can't overflow")
  rounded.text()
}

pub fn seasons_studied(project: Project) -> Text {
  hut = project.hut
  history = project.history
  var text = "Open from {hut.opens} to {hut.closes}, with flows for {history.seasons.size.with_noun("season", "seasons")}.\n"
  for (opens, closes) in history.left_out {
    text.add("The season from {opens} to {closes} is left out, as the flows don't cover it.\n")
  }

  text
}

fn explanation(obstacle: Obstacle) -> Text {
  match obstacle {
    :barrier(point) => "the ground at {point.distance} m isn't below it"
    :pressure(needed) => "no pipe in the catalog is rated for {bar_rounded_up(needed)} bar"
    :no_jet => "every pipe would suck air, be narrower than the jet or give no power"
    :power(most_watts) => "it gives at most {most_watts} W, which is less than the demand"
    :water => "the stream never has enough water above the reserve"
    :power_or_water(most_watts) =>
      "it gives at most {most_watts} W, and lacks water on the days that need no more"
  }
}

pub fn rejections(rejected: [Rejection]) -> Text {
  var text = ""
  for each in rejected {
    name = printf.replace_control_chars(each.intake.name)
    text.add("Intake {name} is ruled out: {explanation(each.obstacle)}.\n")
  }

  text
}

pub fn design_list(proposals: [Proposal]) -> Text {
  rows = List.filled_by(proposals.size, i => list_row(i + 1, proposals[i]))
  titled_table("Designs by cost, with the days supplied in their worst season", rows)
}

fn list_row(number: Int, proposal: Proposal) -> List<Cell> {
  design = proposal.design
  var sizes = design.penstock.sections.map(section => "{section.pipe.size}")
  sizes.dedup()
  worst = proposal.worst_season()
  [
    figure("No.", "{number}"),
    figure("EUR", euros(design.bill.total)),
    label("Intake", design.penstock.route.intake.name),
    label("Pipe mm", sizes.join("/")),
    label("Nozzles", "{design.schedule.steps.size} x {design.nozzle.name}"),
    label("Battery", design.battery?.name else "none"),
    figure("Full", "{worst.full}"),
    figure("Partly", "{worst.partial}"),
    figure("Idle", "{worst.idle}"),
    figure("Full in all", "{proposal.score.total}"),
    figure("Generator kWh", "{(proposal.most_generated() + 999) / 1000}"),
  ]
}

pub fn design_details(number: Int, proposal: Proposal, project: Project) -> Text {
  design = proposal.design
  route = design.penstock.route
  name = printf.replace_control_chars(route.intake.name)
  fall = route.drop(route.end())
  length = route.length(0, route.end())
  "\nDesign {number}: intake {name}, with a fall of {fall} m over {length} m of pipe\n"
    + sections(design.penstock)
    + nozzle_schedule(design)
    + season_tables(proposal.tallies, project.history.seasons)
    + materials(design.bill)
}

fn sections(laid: Penstock) -> Text {
  points = laid.route.points
  var rows = List<List<Cell>>()
  for section in laid.sections {
    needed = penstock.needed_rating(laid.route, section.from, section.to, laid.surge)
    rows.push([
      label("Pipe", section.pipe.label()),
      figure("From m", "{points[section.from].distance}"),
      figure("To m", "{points[section.to].distance}"),
      figure("Needs bar", bar_rounded_up(needed)),
      figure("Rated bar", bar(section.pipe.rating)),
    ])
  }

  titled_table("Pipe sections, allowing {bar(laid.surge)} bar for surge", rows)
}

fn nozzle_schedule(design: Design) -> Text {
  stream = design.stream
  var rows = List<List<Cell>>()
  for i, step in design.schedule.steps {
    rows.push([
      label("Open", "{i + 1}"),
      figure("Stream from L/s", "{stream.needed_for(step.draw)}"),
      figure("Takes L/s", "{step.draw}"),
      figure("Friction m", step.friction.to_fixed(1)),
      figure("Jet m/s", step.speed.to_fixed(1)),
      figure("Watts", "{step.watts}"),
    ])
  }

  var left = "{litres_per_second(stream.reserve)} in the stream"
  if stream.drinking > 0 {
    left.add(" and {litres_per_second(stream.drinking)} for drinking")
  }

  titled_table("Nozzles to open by the flow at the intake, leaving {left}", rows)
}

fn season_tables(tallies: [Tally], seasons: [Season]) -> Text {
  var text = by_season("Days supplied in each season", seasons, i => [
    figure("Full", "{tallies[i].full}"),
    figure("Partly", "{tallies[i].partial}"),
    figure("Idle", "{tallies[i].idle}"),
    figure("Days", "{seasons[i].days.size}"),
  ])

  if tallies.any(tally => tally.short_of_water > 0) {
    text += by_season("Days short of drinking water in each season", seasons, i => [
      figure("Short", "{tallies[i].short_of_water}"),
      figure("With none", "{tallies[i].without_water}"),
    ])
  }

  text + by_season("Energy in each season, in kWh", seasons, i => [
    figure("Needed", kilowatt_hours(tallies[i].energy.total())),
    figure("Direct", kilowatt_hours(tallies[i].energy.direct)),
    figure("Battery", kilowatt_hours(tallies[i].energy.battery)),
    figure("Generator", kilowatt_hours(tallies[i].energy.generator)),
  ])
}

// Each row has a season's opening day, and then the figures for that season's position.
fn by_season(title: Str, seasons: [Season], figures: fn(Size) -> List<Cell>) -> Text {
  rows = List.filled_by(seasons.size, i => [label("Opening", "{seasons[i].opens}")] + figures(i))
  titled_table(title, rows)
}

fn materials(bill: Bill) -> Text {
  var rows = bill.lines.map(line => {
    quantity = if line.item is :pipe(_) { "{line.quantity} m" } else { "{line.quantity}" }
    bill_row(line.item.label(), quantity, euros(line.price), line.amount())
  })

  rows.push(bill_row("Total", "", "", bill.total))
  titled_table("Bill of materials", rows)
}

fn bill_row(item: Str, quantity: Str, price: Str, amount: Euros) -> List<Cell> {
  [
    label("Item", item),
    figure("Quantity", quantity),
    figure("EUR each", price),
    figure("EUR", euros(amount)),
  ]
}

// A cell comes with its column's heading and alignment, so that each column is one line of code.
data Cell { heading: Text, alignment: unicode.Align, text: Text }

fn label(heading: Str, text: Str) -> Cell { Cell { heading, alignment: :left, text } }
fn figure(heading: Str, text: Str) -> Cell { Cell { heading, alignment: :right, text } }

fn titled_table(title: Str, rows: [List<Cell>]) -> Text {
  first = rows.first() else panic("every table has a row")
  texts = [first.map(cell => cell.heading)] + rows.map(row => row.map(cell => cell.text))
  "\n{title}\n{unicode.format_table(texts, first.map(cell => cell.alignment))}"
}
