// The study as text for the association to read.
import printf
import unicode
import ./search { Obstacle, Project, Proposal, Rejection }
import ./units { Bar, Euros }

type Hundredths = Decimal(2)

fn euros(amount: Euros) -> Text { amount.text().with_commas() }

// Rounds up, so that a pressure is never shown as less than it is.
fn bar(pressure: Bar) -> Text {
  hundredths = Hundredths.from_decimal(pressure, :ceiling) else panic("a pressure is small")
  hundredths.text()
}

pub fn seasons_studied(project: Project) -> Text {
  hut = project.hut
  history = project.history
  var text = "Open from {hut.opens} to {hut.closes}, with flows for {history.seasons.size.with_noun("season", "seasons")}.\n"
  for (opens, closes) in history.left_out {
    text.add("The season from {opens} to {closes} is left out, as the flows don't cover it.\n")
  }

  text
}

fn explanation(obstacle: Obstacle) -> Text {
  match obstacle {
    :barrier(point) => "the ground at {point.distance} m isn't below it"
    :pressure(needed) => "no pipe in the catalog is rated for {bar(needed)} bar"
    :power(most_watts) => "it gives at most {most_watts} W, which is less than the demand"
    :water => "the stream never has enough water above the reserve"
  }
}

pub fn rejections(rejected: [Rejection]) -> Text {
  var text = ""
  for each in rejected {
    name = printf.replace_control_chars(each.intake.name)
    text.add("Intake {name} is ruled out: {explanation(each.obstacle)}.\n")
  }

  text
}

pub fn design_list(proposals: [Proposal]) -> Text {
  var rows: List<List<Text>> = [
    ["No.", "EUR", "Intake", "Pipe mm", "Nozzles", "Full", "Partly", "Idle", "Full in all"],
  ]
  for i, proposal in proposals {
    design = proposal.design
    var sizes = design.penstock.sections.map(section => "{section.pipe.size}")
    sizes.dedup()
    worst = proposal.worst_season()
    rows.push([
      "{i + 1}",
      euros(design.bill.total),
      design.penstock.route.intake.name,
      sizes.join("/"),
      "{design.schedule.steps.size} x {design.nozzle.name}",
      "{worst.full}",
      "{worst.partial}",
      "{worst.idle}",
      "{proposal.tallies.sum(tally => tally.full)}",
    ])
  }

  "\nDesigns by cost, with the days supplied in their worst season\n" + unicode.format_table(rows, [
    :right,
    :right,
    :left,
    :left,
    :left,
    :right,
    :right,
    :right,
    :right,
  ])
}
