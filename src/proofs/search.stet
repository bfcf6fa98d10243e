// What the search's loops keep true.
part of search

spec fn scores_for(scorer: Scorer, laid: Penstock, project: Project) -> Bool {
  is_stream_for(scorer.stream, laid, project) and scorer.seasons == project.history.seasons
}

// Each entry is one of the project's designs, ranked by its own cost and days.
spec fn is_sound(best: Shortlist<Design>, project: Project) -> Bool {
  every entry in best.entries {
    is_design_for(entry.design, project)
      and is_score_of(entry.rank.score, entry.design, project)
      and entry.rank.score.total > 0
      and entry.rank.cost == entry.design.bill.total
  }
}

// If the design is useful, the list has one that's at least as good.
spec fn is_covered(design: Design, best: Shortlist<Design>, project: Project) -> Bool {
  every score: Score {
    if is_useful(design, score, project) { best.covers(Rank { cost: design.bill.total, score }) }
  }
}

// Every design is covered whose pipe has this route, sizing and grading.
spec fn is_tried(
  route: Frozen<Route>,
  sizing: Sizing,
  grading: Grading,
  best: Shortlist<Design>,
  project: Project,
) -> Bool {
  every design: Design {
    if penstock.lay(route, sizing, grading, project.pipes, project.hut.surge) == design.penstock {
      is_covered(design, best, project)
    }
  }
}

spec fn has_turbine(design: Design, laid: Penstock, nozzle: Nozzle, count: Int) -> Bool {
  design.penstock == laid and design.nozzle == nozzle and design.schedule.steps.size == count
}

spec fn keeps_cover(before: Shortlist<Design>, after: Shortlist<Design>) -> Bool {
  every rank: Rank {
    if before.covers(rank) { after.covers(rank) }
  }
}

// A design's pipe, nozzles and battery settle its cost, and all that its score depends on.
proof fn priced_alike(
  project: Project,
  laid: Penstock,
  works: Bill,
  nozzle: Nozzle,
  schedule: Schedule,
  battery: Battery?,
  stream: Stream,
) {
  require bill.has_parts(works, laid, nozzle, 0, none, project.hut)
  require operation.is_solved(schedule, laid, nozzle, project.hut),
    is_stream_for(stream, laid, project)

  spec count = schedule.steps.size
  claim every design: Design {
    if is_design_for(design, project)
        and has_turbine(design, laid, nozzle, count)
        and design.battery == battery {
      identical(design.schedule, schedule)
        and design.stream == stream
        and design.bill.total.units
          == works.total.units + nozzle.price.units * count + (battery?.price.units else 0)
    }
  } by {
    bill.parts_add_their_price(works, design.bill, laid, nozzle, count, battery, project.hut)
    prove identical(design.schedule.steps, schedule.steps)
  }
}
