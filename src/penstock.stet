// The pipe from an intake to the turbine, with each stretch's grade chosen by its elevation.
part proofs/penstock

import ./catalog { Pipe, PipeSize }
import ./profile { Route }
import ./units { Bar, Metres, Pressure }

// A pipe may narrow once, at a surveyed point, since wide pipe is dearest where pressure is high.
pub type Sizing = uniform(PipeSize) | reduced(upper: PipeSize, lower: PipeSize, at: Size)

// Which of the grades that are rated for a stretch it gets. One grading serves the whole pipe.
pub type Grading = cheapest | widest

// A run of one kind of pipe between two of the route's points.
pub data Section { from: Size, to: Size, pipe: Pipe }

pub type Penstock {
  pub readonly route: Frozen<Route>,
  pub readonly surge: Pressure,
  pub readonly sections: List<Section>,
}
  claim reaches(@sections, @route.points.size - 1)
  claim every section in @sections { is_rated(section, @route, @surge) }
  claim every i in 1..@sections.size { @sections[i].pipe != @sections[i - 1].pipe }

// The sections lead from the intake to the point `end`, with no gap or overlap.
spec fn reaches(sections: [Section], end: Int) -> Bool {
  sections.size > 0
    and sections[0].from == 0
    and sections[sections.size - 1].to == end
    and every i in 1..sections.size { sections[i].from == sections[i - 1].to }
}

// A centimetre of water is 981 millionths of a bar.
spec fn holds(pipe: Pipe, route: Route, at: Int, surge: Pressure) -> Bool {
  pipe.rating.units
    >= (route.points[0].elevation.units - route.points[at].elevation.units) * 981 + surge.units
}

// The ground is straight between points, so no place has more pressure than the lowest of them.
spec fn is_rated(section: Section, route: Route, surge: Pressure) -> Bool {
  section.from < section.to < route.points.size
    and every at in section.from..=section.to { holds(section.pipe, route, at, surge) }
}

// The rating that a pipe needs to run between two points.
pub fn needed_rating(route: Route, from: Size, to: Size, surge: Pressure) -> Bar {
  var deepest = route.standing_pressure(from)
  for at in from + 1..=to { deepest = max(deepest, route.standing_pressure(at)) }
  deepest + surge
}

fn Grading.prefers(self, pipe: Pipe, other: Pipe) -> Bool {
  if self is :widest and pipe.bore != other.bore { return pipe.bore > other.bore }
  pipe.price_per_metre < other.price_per_metre
}

// The grading would take the catalog's pipe `i` before its pipe `j`, or they're the same one.
spec fn comes_first(grading: Grading, pipes: [Pipe], i: Int, j: Int) -> Bool {
  match grading {
    :cheapest => (pipes[i].price_per_metre, i) <= (pipes[j].price_per_metre, j)
    :widest => (-pipes[i].bore.units, pipes[i].price_per_metre, i)
      <= (-pipes[j].bore.units, pipes[j].price_per_metre, j)
  }
}

// Returns the position of the pipe that the grading prefers, of those of this size that have the
// rating, or the first of a tie.
fn best_grade(pipes: [Pipe], size: PipeSize, grading: Grading, rating: Bar) -> Size? {
  claim (result is none) == not pipes.any(pipe => pipe.size == size and pipe.rating >= rating)
  claim if result is some(chosen) {
    chosen < pipes.size
      and pipes[chosen].size == size
      and pipes[chosen].rating >= rating
      and every i, pipe in pipes {
        if pipe.size == size and pipe.rating >= rating { comes_first(grading, pipes, chosen, i) }
      }
  }

  var chosen: Size? = none
  for i, pipe in pipes {
    if pipe.size != size or pipe.rating < rating { continue }
    if chosen is some(best) and not grading.prefers(pipe, pipes[best]) { continue }
    chosen = i
  }

  chosen
}

// The size of the pipe that leaves the point `from`.
fn Sizing.size_below(self, from: Size) -> PipeSize {
  match self {
    :uniform(size) => size
    :reduced(upper, lower, at) => if from < at { upper } else { lower }
  }
}

// The pipe has the size and the rating for the stretch that leaves the point `from`.
spec fn suits(pipe: Pipe, route: Route, from: Int, sizing: Sizing, surge: Pressure) -> Bool {
  has_size = match sizing {
    :uniform(size) => pipe.size == size
    :reduced(upper, lower, at) => pipe.size == if from + 1 <= at { upper } else { lower }
  }

  has_size and holds(pipe, route, from, surge) and holds(pipe, route, from + 1, surge)
}

spec fn has_grade(route: Route, from: Int, sizing: Sizing, pipes: [Pipe], surge: Pressure) -> Bool {
  any pipe in pipes { suits(pipe, route, from, sizing, surge) }
}

// Of the catalog's pipes that suit the stretch, this is the one that the grading takes first.
spec fn is_best_grade(
  chosen: Pipe,
  route: Route,
  from: Int,
  sizing: Sizing,
  grading: Grading,
  pipes: [Pipe],
  surge: Pressure,
) -> Bool {
  suits(chosen, route, from, sizing, surge) and any i, pipe in pipes {
    pipe == chosen and every j, other in pipes {
      if suits(other, route, from, sizing, surge) { comes_first(grading, pipes, i, j) }
    }
  }
}

// Returns none if some stretch has more pressure than any grade of its size is rated for.
pub fn lay(
  route: Frozen<Route>,
  sizing: Sizing,
  grading: Grading,
  pipes: [Pipe],
  surge: Pressure,
) -> Penstock? {
  claim if result is some(penstock) { penstock.route == route and penstock.surge == surge }
  claim (result is not none)
    == every from in 0..route.points.size - 1 { has_grade(route, from, sizing, pipes, surge) }
  claim if result is some(penstock) {
    every section in penstock.sections {
      every from in section.from..section.to {
        is_best_grade(section.pipe, route, from, sizing, grading, pipes, surge)
      }
    }
  }

  var sections = List<Section>()
  for from in 0..route.end() {
    invariant if from == 0 { sections.size == 0 } else { reaches(sections, from) }

    to = from + 1
    rating = needed_rating(route, from, to, surge)
    pipe = pipes[try best_grade(pipes, sizing.size_below(from), grading, rating)]
    if edit sections.last() is some(last) and last.pipe == pipe {
      last.to = to
    } else {
      sections.push(Section { from, to, pipe })
    }
  }

  Penstock { route, surge, sections }
}

// Keeps the sizings in which some stretch's widest grade isn't its cheapest. This compares the
// grades once for the route, since laying every sizing's pipe to find out would take far longer.
pub fn graded_differently(
  route: Frozen<Route>,
  sizings: [Sizing],
  pipes: [Pipe],
  surge: Pressure,
) -> List<Sizing> {
  claim every sizing in result { sizings.has(sizing) }
  claim every sizing in sizings {
    result.has(sizing)
      or lay(route, sizing, :widest, pipes, surge) == lay(route, sizing, :cheapest, pipes, surge)
  } by {
    if not result.has(sizing) { laid_alike(route, sizing, pipes, surge) }
  }

  sizes = sizes_sold(pipes)
  var differences = List<(Size, PipeSize)>()
  for from in 0..route.end() {
    invariant every above in 0..from {
      every size in sizes {
        differences.has((above, size)) or agree_on(route, above, size, pipes, surge)
      }
    }

    rating = needed_rating(route, from, from + 1, surge)
    for done, size in sizes {
      invariant every above in 0..from {
        every any_size in sizes {
          differences.has((above, any_size)) or agree_on(route, above, any_size, pipes, surge)
        }
      }

      invariant every tried in sizes[..done] {
        differences.has((from, tried)) or agree_on(route, from, tried, pipes, surge)
      }

      if best_grade(pipes, size, :widest, rating) != best_grade(pipes, size, :cheapest, rating) {
        differences.push((from, size))
      }
    }
  }

  sizings.filter(sizing => differences.any(((from, size)) => sizing.size_below(from) == size))
}

// The pipe keeps one of the catalog's sizes, or narrows to any smaller one at an inner point.
pub spec fn is_candidate(sizing: Sizing, route: Route, pipes: [Pipe]) -> Bool {
  match sizing {
    :uniform(size) => is_sold(size, pipes)
    :reduced(upper, lower, at) => is_sold(upper, pipes)
      and is_sold(lower, pipes)
      and lower < upper
      and 0 < at < route.points.size - 1
  }
}

spec fn is_sold(size: PipeSize, pipes: [Pipe]) -> Bool {
  any pipe in pipes { pipe.size == size }
}

// Every way to size a route's pipe from the catalog.
pub fn sizings(route: Route, pipes: [Pipe]) -> List<Sizing> {
  claim every sizing in result { is_candidate(sizing, route, pipes) }
  claim every sizing: Sizing {
    if is_candidate(sizing, route, pipes) { result.has(sizing) }
  }

  sizes = sizes_sold(pipes)
  var all: List<Sizing> = sizes.map(size => Sizing.uniform(size))
  for i, upper in sizes {
    invariant every sizing in all { is_candidate(sizing, route, pipes) }
    invariant every u in 0..i {
      every l in 0..u {
        every at: Size {
          if 0 < at < route.points.size - 1 { all.has(:reduced(sizes[u], sizes[l], at)) }
        }
      }
    }

    all.append(narrowings(route, upper, sizes[..i]))
  }

  all
}

// Every way to narrow from one size to one of some others.
fn narrowings(route: Route, upper: PipeSize, lowers: [PipeSize]) -> List<Sizing> {
  claim every sizing in result {
    sizing is :reduced(wide, lower, at)
      and wide == upper
      and lowers.has(lower)
      and 0 < at < route.points.size - 1
  }

  claim every lower in lowers {
    every at: Size {
      if 0 < at < route.points.size - 1 { result.has(:reduced(upper, lower, at)) }
    }
  }

  var all = List<Sizing>()
  for lower in lowers {
    for at in 1..route.end() { all.push(:reduced(upper, lower, at)) }
  }

  all
}

// Each of the catalog's sizes once, from the narrowest.
fn sizes_sold(pipes: [Pipe]) -> List<PipeSize> {
  claim every size in result { is_sold(size, pipes) }
  claim every pipe in pipes { result.has(pipe.size) }
  claim every j in 0..result.size {
    every i in 0..j { result[i] < result[j] }
  }

  Set.of(pipes.map(pipe => pipe.size)).keys().sorted()
}

pub fn Penstock.length(self, section: Section) -> Metres { @route.length(section.from, section.to) }

pub fn Penstock.has_reducer(self) -> Bool {
  @sections.any(section => section.pipe.size != @sections[0].pipe.size)
}
