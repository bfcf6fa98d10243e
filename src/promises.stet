// The terms in which the search's claims are written.
part of search

// The pipe follows one of the profile's routes, downhill from its intake. It's laid from the
// catalog by either grading, with the hut's own surge allowance.
spec fn is_laid_for(laid: Penstock, project: Project) -> Bool {
  opaque
  project.routes.has(laid.route)
    and is_downhill(laid.route)
    and laid.surge == project.hut.surge
    and any sizing: penstock.Sizing {
      penstock.is_candidate(sizing, laid.route, project.pipes) and any grading: penstock.Grading {
        penstock.lay(laid.route, sizing, grading, project.pipes, project.hut.surge) == laid
      }
    }
}

spec fn is_downhill(route: Route) -> Bool {
  every at in 1..route.points.size { route.points[at].elevation < route.points[0].elevation }
}

// The stream has this intake's share of the flow, and the hut's own reserve and drinking water.
spec fn is_stream_for(stream: Stream, route: Route, project: Project) -> Bool {
  stream.share == route.intake.share
    and stream.reserve == project.hut.reserve
    and stream.drinking == project.hut.drinking
}

// It's no battery, or one of these.
spec fn is_among(battery: Battery?, batteries: [Battery]) -> Bool {
  if battery is some(fitted) { batteries.has(fitted) } else { true }
}

spec fn is_design_for(design: Design, project: Project) -> Bool {
  opaque
  count = design.schedule.steps.size
  is_laid_for(design.penstock, project)
    and is_stream_for(design.stream, design.penstock.route, project)
    and project.nozzles.has(design.nozzle)
    and is_among(design.battery, project.batteries)
    and 1 <= count <= project.hut.max_nozzles
    and is_solved(design.schedule, design.penstock, design.nozzle, project.hut)
    and bill.has_parts(
      design.bill, design.penstock, design.nozzle, count, design.battery, project.hut,
    )
}

spec fn is_score_of(score: Score, design: Design, project: Project) -> Bool {
  verdict.is_score(score, design.schedule, design.stream, design.storage(), project.history.seasons)
}

// It's one of the project's designs, and is listed with its own days, of which some are supplied.
spec fn is_honest(listed: Proposal, project: Project) -> Bool {
  design = listed.design
  is_design_for(design, project)
    and is_score_of(listed.score, design, project)
    and listed.score.total > 0
    and listed.tallies.size == project.history.seasons.size
    and every i, season in project.history.seasons {
      listed.tallies[i] == Tally.of(design.schedule, design.stream, design.storage(), season)
    }
}

// It's one of the project's designs, which has this score, and fully supplies at least one day.
spec fn is_useful(design: Design, score: Score, project: Project) -> Bool {
  is_design_for(design, project) and is_score_of(score, design, project) and score.total > 0
}

// The worst season decides, and all seasons together break a tie.
spec fn is_better(score: Score, other: Score) -> Bool {
  (score.worst, score.total) > (other.worst, other.total)
}
