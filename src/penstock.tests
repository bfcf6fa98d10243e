import ./samples

fn laid(route: Frozen<Route>, sizing: Sizing, surge: Pressure) -> Text {
  penstock = lay(route, sizing, :cheapest, samples.pipes(), surge) else return "none"
  penstock.sections.map(section => "{section.from}-{section.to} {section.pipe.label()}").join(", ")
}

test "the grade rises as the pipe falls" {
  route = samples.route([(0, 2120), (100, 2090), (200, 2060), (300, 2030), (400, 2000)])
  expect laid(route, :uniform(50), 2) == "0-2 50 mm PN10, 2-4 50 mm PN16"
  expect laid(route, :uniform(50), 0) == "0-3 50 mm PN10, 3-4 50 mm PN16"
  expect laid(route, :uniform(75), 2) == "none"
  expect laid(route, :reduced(75, 50, 2), 2) == "0-1 75 mm PN6, 1-2 75 mm PN10, 2-4 50 mm PN16"
}

test "a dip needs a stronger grade on both of its sides" {
  route = samples.route([(0, 2120), (100, 2090), (200, 2010), (300, 2080), (400, 2070)])
  expect laid(route, :uniform(50), 0) == "0-1 50 mm PN10, 1-3 50 mm PN16, 3-4 50 mm PN10"
}

test "a rating that's exactly enough will do, and a hair less won't" {
  route = samples.route([(0, 2100), (200, 2000)])
  expect laid(route, :uniform(50), 0.19) == "0-1 50 mm PN10"
  expect laid(route, :uniform(50), 0.190001) == "0-1 50 mm PN16"
}

test "a pipe keeps its size or narrows at one inner point" {
  route = samples.route([(0, 30), (100, 20), (200, 10), (300, 0)])
  expect sizings(route, samples.pipes())
    == [:uniform(50), :uniform(75), :reduced(75, 50, 1), :reduced(75, 50, 2)]
}

test "a pipe may narrow to any smaller size, however the catalog is ordered" {
  route = samples.route([(0, 20), (100, 10), (200, 0)])
  pipes = [63, 90, 50, 90].map(size => Pipe { ..samples.pipes()[0], size })
  expect sizings(route, pipes) == [
    :uniform(50),
    :uniform(63),
    :uniform(90),
    :reduced(63, 50, 1),
    :reduced(90, 50, 1),
    :reduced(90, 63, 1),
  ]
}

test "of two grades with the same price, the earlier is used" {
  route = samples.route([(0, 2050), (200, 2000)])
  pipes = samples.pipes().map(pipe => Pipe { ..pipe, price_per_metre: 7 })
  expect lay(route, :uniform(50), :cheapest, pipes, 0)?.sections[0].pipe.grade == "PN16"
  expect lay(route, :uniform(50), :cheapest, pipes.reversed(), 0)?.sections[0].pipe.grade == "PN10"
}

// The wide grade is rated for the first two of the three stretches.
test "the gradings differ only for a sizing that could use a wider grade" {
  route = samples.route([(0, 2090), (100, 2060), (200, 2030), (300, 2000)])
  all = sizings(route, samples.pipes())
  expect graded_differently(route, all, samples.pipes(), 0) == []

  wide = Pipe { ..samples.pipes()[0], grade: "Wide", bore: 47, rating: 6 }
  expect graded_differently(route, all, samples.pipes() + [wide], 0)
    == [:uniform(50), :reduced(75, 50, 1)]
}
