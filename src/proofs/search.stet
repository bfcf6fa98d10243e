// What the search's loops keep true.
part of search

spec fn scores_for(scorer: Scorer, route: Route, project: Project) -> Bool {
  is_stream_for(scorer.stream, route, project) and scorer.seasons == project.history.seasons
}

// The pipe is laid along this route, `works` is its bill, and the nozzle is on sale.
spec fn are_parts_for(
  laid: Penstock,
  works: Bill,
  nozzle: Nozzle,
  route: Route,
  project: Project,
) -> Bool {
  laid.route == route
    and is_laid_for(laid, project)
    and bill.has_parts(works, laid, nozzle, 0, none, project.hut)
    and project.nozzles.has(nozzle)
}

// It has such parts, and a schedule that was solved for no more nozzles than the hut allows.
spec fn is_turbine_for(turbine: Turbine, route: Route, project: Project) -> Bool {
  are_parts_for(turbine.laid, turbine.works, turbine.nozzle, route, project)
    and is_solved(turbine.schedule, turbine.laid, turbine.nozzle, project.hut)
    and 1 <= turbine.schedule.steps.size <= project.hut.max_nozzles
}

// Each entry is one of the project's designs, ranked by its own cost and days.
spec fn is_sound(best: Shortlist<Design>, project: Project) -> Bool {
  every entry in best.entries {
    is_design_for(entry.design, project)
      and is_score_of(entry.rank.score, entry.design, project)
      and entry.rank.score.total > 0
      and entry.rank.cost == entry.design.bill.total
  }
}

// If the design is useful, the list has one that's at least as good.
spec fn is_covered(design: Design, best: Shortlist<Design>, project: Project) -> Bool {
  every score: Score {
    if is_useful(design, score, project) { best.covers(Rank { cost: design.bill.total, score }) }
  }
}

// Every design is covered whose pipe has this route, sizing and grading.
spec fn is_tried(
  route: Frozen<Route>,
  sizing: Sizing,
  grading: Grading,
  best: Shortlist<Design>,
  project: Project,
) -> Bool {
  every design: Design {
    if penstock.lay(route, sizing, grading, project.pipes, project.hut.surge) == design.penstock {
      is_covered(design, best, project)
    }
  }
}

spec fn has_turbine(design: Design, turbine: Turbine) -> Bool {
  design.penstock == turbine.laid
    and design.nozzle == turbine.nozzle
    and design.schedule.steps.size == turbine.schedule.steps.size
}

spec fn keeps_cover(before: Shortlist<Design>, after: Shortlist<Design>) -> Bool {
  every rank: Rank {
    if before.covers(rank) { after.covers(rank) }
  }
}

// Each of a route's designs has one of its sizings, and one of the two gradings.
proof fn covers_route(
  route: Frozen<Route>,
  sizings: [Sizing],
  best: Shortlist<Design>,
  project: Project,
) {
  require every sizing: Sizing {
    if penstock.is_candidate(sizing, route, project.pipes) { sizings.has(sizing) }
  }

  require every sizing in sizings { is_tried(route, sizing, :cheapest, best, project) }
  require every sizing in sizings { is_tried(route, sizing, :widest, best, project) }
  claim every design: Design {
    if design.penstock.route == route { is_covered(design, best, project) }
  }
}

// A design's pipe, nozzles and battery settle its cost, and all that its score depends on.
proof fn priced_alike(project: Project, turbine: Turbine, battery: Battery?, stream: Stream) {
  require is_turbine_for(turbine, turbine.laid.route, project)
  require is_stream_for(stream, turbine.laid.route, project)

  spec works = turbine.works
  spec nozzle = turbine.nozzle
  spec count = turbine.schedule.steps.size
  claim every design: Design {
    if is_design_for(design, project)
        and has_turbine(design, turbine)
        and design.battery == battery {
      identical(design.schedule, turbine.schedule)
        and design.stream == stream
        and design.bill.total.units
          == works.total.units + nozzle.price.units * count + (battery?.price.units else 0)
    }
  } by {
    bill.parts_add_their_price(
      works, design.bill, turbine.laid, nozzle, count, battery, project.hut,
    )
    prove identical(design.schedule.steps, turbine.schedule.steps)
  }
}
