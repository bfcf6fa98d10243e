// Where the two gradings agree on every stretch, they lay the same pipe.
part of penstock

// Both gradings give the stretch that leaves the point `from` the same grade of this size.
spec fn agree_on(route: Route, from: Int, size: PipeSize, pipes: [Pipe], surge: Pressure) -> Bool {
  every wide: Pipe {
    every cheap: Pipe {
      if is_best_grade(wide, route, from, :uniform(size), :widest, pipes, surge)
          and is_best_grade(cheap, route, from, :uniform(size), :cheapest, pipes, surge) {
        wide == cheap
      }
    }
  }
}

// Wherever a section of one shares a stretch with a section of the other, they have the same pipe.
spec fn have_same_pipes(a: Penstock, b: Penstock) -> Bool {
  every one in a.sections {
    every other in b.sections {
      if one.from < other.to and other.from < one.to { one.pipe == other.pipe }
    }
  }
}

// A section ends only where the pipe changes, so the stretches' pipes settle the sections.
proof fn same_first_sections(a: Penstock, b: Penstock, count: Size) {
  require a.route == b.route, have_same_pipes(a, b), count <= a.sections.size
  claim count <= b.sections.size and every i in 0..count { a.sections[i] == b.sections[i] }
  decreases count

  if count > 0 { same_first_sections(a, b, count - 1) }
}

proof fn laid_alike(route: Frozen<Route>, sizing: Sizing, pipes: [Pipe], surge: Pressure) {
  require every from in 0..route.points.size - 1 {
    agree_on(route, from, sizing.size_below(from), pipes, surge)
  }

  claim lay(route, sizing, :widest, pipes, surge) == lay(route, sizing, :cheapest, pipes, surge)

  wide = lay(route, sizing, :widest, pipes, surge) else return
  cheap = lay(route, sizing, :cheapest, pipes, surge) else return
  prove every one in wide.sections {
    every other in cheap.sections {
      if one.from < other.to and other.from < one.to { one.pipe == other.pipe }
    }
  } by {
    from = max(one.from, other.from)
    size = sizing.size_below(from)
    prove is_best_grade(one.pipe, route, from, :uniform(size), :widest, pipes, surge)
    prove is_best_grade(other.pipe, route, from, :uniform(size), :cheapest, pipes, surge)
  }

  same_first_sections(wide, cheap, wide.sections.size)
}
