// Tries every intake, grading, pipe sizing, nozzle, number of nozzles and battery. None is plainly
// worse: a narrow pipe loses power, but it also draws less, and so may run on a drier day.
part promises, proofs/search

import ./bill { Bill }
import ./catalog { Battery, Nozzle, Pipe }
import ./obstacles { Findings, Rejection }
import ./operation { Schedule, Stream, Tally }
import ./penstock { Grading, Penstock, Sizing }
import ./profile { Route }
import ./scoring { Scorer }
import ./seasons { History }
import ./shortlist { Entry, Rank, Score, Shortlist }
import ./site { Site }
import ./storage { Storage }

pub data Project {
  hut: Site,
  history: History,
  routes: List<Route>,
  pipes: List<Pipe>,
  nozzles: List<Nozzle>,
  batteries: List<Battery>,
}

pub data Design {
  penstock: Penstock,
  nozzle: Nozzle,
  stream: Stream,
  schedule: Schedule,
  battery: Battery?,
  bill: Bill,
}

pub fn Design.storage(self) -> Storage { Storage.of(@battery) }

// A listed design, with a tally for each of the project's seasons.
pub data Proposal { design: Design, score: Score, tallies: List<Tally> }

// The season with the fewest fully supplied days, and of those, the most idle ones.
pub fn Proposal.worst_season(self) -> Tally {
  claim @tallies.has(result)
  claim every tally in @tallies {
    result.full < tally.full or (result.full == tally.full and result.idle >= tally.idle)
  }

  @tallies.min_by(tally => (tally.full, -tally.idle)) else panic("there's a season")
}

// The most watt-hours that the generator makes in one season, which needn't be the worst.
pub fn Proposal.most_generated(self) -> i128 {
  claim any tally in @tallies { tally.energy.generator == result }
  claim every tally in @tallies { tally.energy.generator <= result }

  @tallies.map(tally => tally.energy.generator).max() else panic("there's a season")
}

pub type Study { pub readonly proposals: List<Proposal>, pub readonly rejections: List<Rejection> }
  // The proposals go from the cheapest to the most dependable.
  claim every j in 0..@proposals.size {
    every i in 0..j {
      @proposals[i].design.bill.total < @proposals[j].design.bill.total
        and is_better(@proposals[j].score, @proposals[i].score)
    }
  }

pub fn study(project: Project) -> Study {
  claim every listed in result.proposals { is_honest(listed, project) }

  // A design that supplies any day is left out only for one that's at least as good.
  claim every design: Design {
    every score: Score {
      if is_useful(design, score, project) {
        any listed in result.proposals {
          listed.design.bill.total <= design.bill.total and not is_better(score, listed.score)
        }
      }
    }
  }

  // No design, listed or not, is more dependable than a listed one for the same money or less.
  claim every listed in result.proposals {
    every design: Design {
      every score: Score {
        if is_useful(design, score, project) and design.bill.total <= listed.design.bill.total {
          not is_better(score, listed.score)
        }
      }
    }
  }

  var best = Shortlist<Design>(), rejections = List<Rejection>()
  for done, route in project.routes {
    invariant is_sound(best, project)
    invariant every design: Design {
      if project.routes[..done].has(design.penstock.route) { is_covered(design, best, project) }
    }

    found = try_route(edit best, project, Frozen.of(route))
    if found.obstacle(route, project.hut) is some(obstacle) {
      rejections.push(Rejection { intake: route.intake, obstacle })
    }
  }

  Study { proposals: best.entries.map(entry => proposal(entry, project.history)), rejections }
}

fn try_route(edit best: Shortlist<Design>, project: Project, route: Frozen<Route>) -> Findings {
  proved require project.routes.has(route), is_sound(best, project)
  claim is_sound(best, project)
  claim keeps_cover(old best, best)
  claim every design: Design {
    if design.penstock.route == route { is_covered(design, best, project) }
  }

  if route.first_barrier() is not none { return Findings {} }

  hut = project.hut
  stream = Stream { share: route.intake.share, reserve: hut.reserve, drinking: hut.drinking }
  var scorer = Scorer(stream, project.history.seasons)
  var found = Findings {}
  sizings = penstock.sizings(route, project.pipes)

  // Of two designs with the same cost and days the first stays, so the cheapest grading goes first.
  try_grading(edit best, edit found, project, route, sizings, :cheapest, edit scorer)
  differing = penstock.graded_differently(route, sizings, project.pipes, hut.surge)
  try_grading(edit best, edit found, project, route, differing, :widest, edit scorer)
  prove every sizing in sizings { is_tried(route, sizing, :cheapest, best, project) }
  prove every sizing in sizings { is_tried(route, sizing, :widest, best, project) }
  prove every design: Design {
    if design.penstock.route == route { is_covered(design, best, project) }
  }

  found
}

fn try_grading(
  edit best: Shortlist<Design>,
  edit found: Findings,
  project: Project,
  route: Frozen<Route>,
  sizings: [Sizing],
  grading: Grading,
  edit scorer: Scorer,
) {
  proved require project.routes.has(route), is_downhill(route), is_sound(best, project)
  proved require every sizing in sizings { penstock.is_candidate(sizing, route, project.pipes) }
  proved require scorer.stream == Stream {
    share: route.intake.share,
    reserve: project.hut.reserve,
    drinking: project.hut.drinking,
  }

  proved require scorer.seasons == project.history.seasons
  claim is_sound(best, project)
  claim keeps_cover(old best, best)
  claim every sizing in sizings { is_tried(route, sizing, grading, best, project) }

  for sizing in sizings {
    laid = penstock.lay(route, sizing, grading, project.pipes, project.hut.surge) else continue
    found.is_laid = true
    try_penstock(edit best, edit found, project, laid, edit scorer)
  }
}

fn try_penstock(
  edit best: Shortlist<Design>,
  edit found: Findings,
  project: Project,
  laid: Penstock,
  edit scorer: Scorer,
) {
  proved require is_laid_for(laid, project),
    scores_for(scorer, laid, project),
    is_sound(best, project)
  claim is_sound(best, project)
  claim keeps_cover(old best, best)
  claim every design: Design {
    if design.penstock == laid { is_covered(design, best, project) }
  }

  works = bill.without_nozzles(laid, project.hut)
  for done, nozzle in project.nozzles {
    invariant every design: Design {
      if design.penstock == laid and project.nozzles[..done].has(design.nozzle) {
        is_covered(design, best, project)
      }
    }

    try_nozzle(edit best, edit found, project, laid, edit scorer, works, nozzle)
  }
}

fn try_nozzle(
  edit best: Shortlist<Design>,
  edit found: Findings,
  project: Project,
  laid: Penstock,
  edit scorer: Scorer,
  works: Bill,
  nozzle: Nozzle,
) {
  proved require is_laid_for(laid, project),
    scores_for(scorer, laid, project),
    is_sound(best, project)
  proved require project.nozzles.has(nozzle),
    bill.has_parts(works, laid, nozzle, 0, none, project.hut)
  claim is_sound(best, project)
  claim keeps_cover(old best, best)
  claim every design: Design {
    if design.penstock == laid and design.nozzle == nozzle { is_covered(design, best, project) }
  }

  hut = project.hut
  var schedule = Schedule.new()
  while schedule.steps.size < hut.max_nozzles and schedule.add_nozzle(laid, nozzle, hut) {
    invariant is_sound(best, project) and keeps_cover(old best, best)
    invariant operation.is_solved(schedule, laid, nozzle, hut)
    invariant every design: Design {
      if design.penstock == laid
          and design.nozzle == nozzle
          and design.schedule.steps.size <= schedule.steps.size {
        is_covered(design, best, project)
      }
    }

    count = schedule.steps.size
    found.most_watts = max(found.most_watts, schedule.steps[count - 1].watts)

    // Of two designs with the same cost and days the first stays, so no battery goes first.
    try_design(edit best, edit found, project, laid, edit scorer, works, nozzle, schedule, none)
    for done, battery in project.batteries {
      invariant is_sound(best, project) and keeps_cover(old best, best)
      invariant every design: Design {
        if design.penstock == laid
            and design.nozzle == nozzle
            and design.schedule.steps.size < count {
          is_covered(design, best, project)
        }
      }

      invariant every design: Design {
        if has_turbine(design, laid, nozzle, count)
            and is_among(design.battery, project.batteries[..done]) {
          is_covered(design, best, project)
        }
      }

      try_design(
        edit best,
        edit found,
        project,
        laid,
        edit scorer,
        works,
        nozzle,
        schedule,
        battery,
      )
    }
  }
}

fn try_design(
  edit best: Shortlist<Design>,
  edit found: Findings,
  project: Project,
  laid: Penstock,
  edit scorer: Scorer,
  works: Bill,
  nozzle: Nozzle,
  schedule: Schedule,
  battery: Battery?,
) {
  proved require is_laid_for(laid, project),
    scores_for(scorer, laid, project),
    is_sound(best, project)
  proved require project.nozzles.has(nozzle),
    bill.has_parts(works, laid, nozzle, 0, none, project.hut)
  proved require operation.is_solved(schedule, laid, nozzle, project.hut),
    1 <= schedule.steps.size <= project.hut.max_nozzles,
    is_among(battery, project.batteries)
  claim is_sound(best, project)
  claim keeps_cover(old best, best)
  claim every design: Design {
    if has_turbine(design, laid, nozzle, schedule.steps.size) and design.battery == battery {
      is_covered(design, best, project)
    }
  }

  count = schedule.steps.size
  cost = works.total + nozzle.price * count + (battery?.price else 0)
  proof priced_alike(project, laid, works, nozzle, schedule, battery, scorer.stream)

  // Nearly every candidate is beaten, which mostly shows in its first seasons. But until one of
  // this intake's is useful, even a beaten one has to be scored, or the intake might be ruled out.
  to_beat = if found.is_useful { best.best_for(cost) } else { shortlist.no_days }
  score = scorer.score_above(schedule, Storage.of(battery), to_beat) else return
  found.is_useful = true

  parts = works.with_nozzles(nozzle, count).with_battery(battery)
  candidate = Design {
    penstock: laid,
    nozzle,
    stream: scorer.stream,
    schedule,
    battery,
    bill: parts,
  }

  best.offer(Rank { cost, score }, candidate)
}

// What's reported is counted again day by day, by the code that's proved to leave enough water.
fn proposal(entry: Entry<Design>, history: History) -> Proposal {
  design = entry.design
  tallies =
    history.seasons.map(season => design.schedule.tally(design.stream, design.storage(), season))
  full_days = tallies.map(tally => tally.full)
  score = entry.rank.score
  if full_days.min() != score.worst
      or full_days.sum() != score.total
      or design.bill.total != entry.rank.cost {
    panic("a design was ranked by its own cost and days")
  }

  Proposal { design, score, tallies }
}
