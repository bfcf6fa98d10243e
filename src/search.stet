// Tries every candidate. None is plainly worse than another: a narrow pipe loses power, but it also
// draws less, and so may run on a drier day.
//
// Of two designs with the same cost and days, the first that's found stays. So the order of these
// loops, from the outermost, settles ties:
// 1. study: the intakes, from the top of the profile down.
// 2. try_route: the cheapest grading, and then the widest.
// 3. try_grading: pipe of one size, and then pipe that narrows, each from the narrowest.
// 4. try_penstock: the kinds of nozzle, as the catalog lists them.
// 5. try_nozzle: one nozzle, then two, and so on.
// 6. try_turbine: no battery, and then each as the catalog lists them.
part promises, proofs/search

import ./bill { Bill }
import ./catalog { Battery, Nozzle, Pipe }
import ./obstacles { Findings, Rejection }
import ./penstock { Grading, Penstock, Sizing }
import ./profile { Route }
import ./schedule { Schedule, is_solved }
import ./scoring { Scorer }
import ./seasons { History }
import ./shortlist { Entry, Rank, Score, Shortlist }
import ./site { Site }
import ./storage { Storage }
import ./stream { Stream }
import ./tally { Tally }
import ./verdict

pub data Project {
  hut: Site,
  history: History,
  routes: List<Route>,
  pipes: List<Pipe>,
  nozzles: List<Nozzle>,
  batteries: List<Battery>,
}

pub data Design {
  penstock: Penstock,
  nozzle: Nozzle,
  stream: Stream,
  schedule: Schedule,
  battery: Battery?,
  bill: Bill,
}

pub fn Design.storage(self) -> Storage { Storage.of(@battery) }

// A listed design, with a tally for each of the project's seasons.
pub data Proposal { design: Design, score: Score, tallies: List<Tally> }

// The season with the fewest fully supplied days, and of those, the most idle ones.
pub fn Proposal.worst_season(self) -> Tally {
  claim @tallies.has(result)
  claim every tally in @tallies {
    result.full < tally.full or (result.full == tally.full and result.idle >= tally.idle)
  }

  @tallies.min_by(tally => (tally.full, -tally.idle)) else panic("there's a season")
}

// The most watt-hours that the generator makes in one season, which needn't be the worst.
pub fn Proposal.most_generated(self) -> i128 {
  claim any tally in @tallies { tally.energy.generator == result }
  claim every tally in @tallies { tally.energy.generator <= result }

  @tallies.map(tally => tally.energy.generator).max() else panic("there's a season")
}

pub type Study { pub readonly proposals: List<Proposal>, pub readonly rejections: List<Rejection> }
  // The proposals go from the cheapest to the most dependable.
  claim every j in 0..@proposals.size {
    every i in 0..j {
      @proposals[i].design.bill.total < @proposals[j].design.bill.total
        and is_better(@proposals[j].score, @proposals[i].score)
    }
  }

pub fn study(project: Project) -> Study {
  claim every listed in result.proposals { is_honest(listed, project) }

  // A design that supplies any day is left out only for one that's at least as good.
  claim every design: Design {
    every score: Score {
      if is_useful(design, score, project) {
        any listed in result.proposals {
          listed.design.bill.total <= design.bill.total and not is_better(score, listed.score)
        }
      }
    }
  }

  // No design, listed or not, is more dependable than a listed one for the same money or less.
  claim every listed in result.proposals {
    every design: Design {
      every score: Score {
        if is_useful(design, score, project) and design.bill.total <= listed.design.bill.total {
          not is_better(score, listed.score)
        }
      }
    }
  }

  var best = Shortlist<Design>(), rejections = List<Rejection>()
  for done, route in project.routes {
    invariant is_sound(best, project)
    invariant every design: Design {
      if project.routes[..done].has(design.penstock.route) { is_covered(design, best, project) }
    }

    found = try_route(edit best, project, Frozen.of(route))
    if found.obstacle(route, project.hut) is some(obstacle) {
      rejections.push(Rejection { intake: route.intake, obstacle })
    }
  }

  Study { proposals: best.entries.map(entry => proposal(entry, project.history)), rejections }
}

// The search at one intake. `best` has the designs of the earlier intakes too.
type Search {
  project: read Project,
  route: Frozen<Route>,
  scorer: Scorer,
  best: Shortlist<Design>,
  found: Findings = Findings {},
}
  claim @project.routes.has(@route) and is_downhill(@route)
  claim scores_for(@scorer, @route, @project)
  claim is_sound(@best, @project)
  claim every method {
    identical(@project, old @project) and @route == old @route and keeps_cover(old @best, @best)
  }

// A design but for its battery. `works` is the bill for all of it except the nozzles.
data Turbine { laid: read Penstock, works: read Bill, nozzle: read Nozzle, schedule: read Schedule }

fn try_route(edit best: Shortlist<Design>, project: Project, route: Frozen<Route>) -> Findings {
  proved require project.routes.has(route), is_sound(best, project)
  claim is_sound(best, project)
  claim keeps_cover(old best, best)
  claim every design: Design {
    if design.penstock.route == route { is_covered(design, best, project) }
  }

  if route.first_barrier() is not none { return Findings {} }

  hut = project.hut
  stream = Stream { share: route.intake.share, reserve: hut.reserve, drinking: hut.drinking }
  var search = Search { project, route, scorer: Scorer(stream, project.history.seasons), best }

  sizings = penstock.sizings(route, project.pipes)
  search.try_grading(sizings, :cheapest)
  search.try_grading(penstock.graded_differently(route, sizings, project.pipes, hut.surge), :widest)
  proof covers_route(route, sizings, search.best, project)

  best = search.best
  search.found
}

fn Search.try_grading(edit self, sizings: [Sizing], grading: Grading) {
  proved require every sizing in sizings { penstock.is_candidate(sizing, @route, @project.pipes) }
  claim every sizing in sizings { is_tried(@route, sizing, grading, @best, @project) }

  for sizing in sizings {
    laid = penstock.lay(@route, sizing, grading, @project.pipes, @project.hut.surge) else continue
    @found.is_laid = true
    @try_penstock(laid)
  }
}

fn Search.try_penstock(edit self, laid: Penstock) {
  proved require laid.route == @route, is_laid_for(laid, @project)
  claim every design: Design {
    if design.penstock == laid { is_covered(design, @best, @project) }
  }

  works = bill.without_nozzles(laid, @project.hut)
  for done, nozzle in @project.nozzles {
    invariant every design: Design {
      if design.penstock == laid and @project.nozzles[..done].has(design.nozzle) {
        is_covered(design, @best, @project)
      }
    }

    @try_nozzle(laid, works, nozzle)
  }
}

fn Search.try_nozzle(edit self, laid: Penstock, works: Bill, nozzle: Nozzle) {
  proved require are_parts_for(laid, works, nozzle, @route, @project)
  claim every design: Design {
    if design.penstock == laid and design.nozzle == nozzle { is_covered(design, @best, @project) }
  }

  hut = @project.hut
  var schedule = Schedule.new()
  while schedule.steps.size < hut.max_nozzles and schedule.add_nozzle(laid, nozzle, hut) {
    invariant is_solved(schedule, laid, nozzle, hut)
    invariant every design: Design {
      if design.penstock == laid
          and design.nozzle == nozzle
          and design.schedule.steps.size <= schedule.steps.size {
        is_covered(design, @best, @project)
      }
    }

    @found.most_watts = max(@found.most_watts, schedule.watts_with(schedule.steps.size))
    @try_turbine(Turbine { laid, works, nozzle, schedule })
  }
}

fn Search.try_turbine(edit self, turbine: Turbine) {
  proved require is_turbine_for(turbine, @route, @project)
  claim every design: Design {
    if has_turbine(design, turbine) { is_covered(design, @best, @project) }
  }

  @try_design(turbine, none)
  for done, battery in @project.batteries {
    invariant every design: Design {
      if has_turbine(design, turbine) and is_among(design.battery, @project.batteries[..done]) {
        is_covered(design, @best, @project)
      }
    }

    @try_design(turbine, battery)
  }
}

fn Search.try_design(edit self, turbine: Turbine, battery: Battery?) {
  proved require is_turbine_for(turbine, @route, @project), is_among(battery, @project.batteries)
  claim every design: Design {
    if has_turbine(design, turbine) and design.battery == battery {
      is_covered(design, @best, @project)
    }
  }

  Turbine { laid, works, nozzle, schedule } = turbine
  count = schedule.steps.size
  cost = works.total + nozzle.price * count + (battery?.price else 0)
  proof priced_alike(@project, turbine, battery, @scorer.stream)

  // Nearly every candidate is beaten, which mostly shows in its first seasons. But until one of
  // this intake's is useful, even a beaten one has to be scored, or the intake might be ruled out.
  to_beat = if @found.is_useful { @best.best_for(cost) } else { shortlist.no_days }
  score = @scorer.score_above(schedule, Storage.of(battery), to_beat) else return
  @found.is_useful = true

  parts = works.with_nozzles(nozzle, count).with_battery(battery)
  candidate = Design {
    penstock: laid,
    nozzle,
    stream: @scorer.stream,
    schedule,
    battery,
    bill: parts,
  }

  @best.offer(Rank { cost, score }, candidate)
}

// What's reported is counted again day by day, by the code that's proved to leave enough water.
fn proposal(entry: Entry<Design>, history: History) -> Proposal {
  design = entry.design
  tallies = history.seasons.map(
    season => Tally.of(design.schedule, design.stream, design.storage(), season)
  )
  full_days = tallies.map(tally => tally.full)
  score = entry.rank.score
  if full_days.min() != score.worst
      or full_days.sum() != score.total
      or design.bill.total != entry.rank.cost {
    panic("a design was ranked by its own cost and days")
  }

  Proposal { design, score, tallies }
}
