import ./samples

fn laid(route: Frozen<Route>, sizing: Sizing, surge: Pressure) -> Text {
  penstock = lay(route, sizing, samples.pipes(), surge) else return "none"
  penstock.sections.map(section => "{section.from}-{section.to} {section.pipe.label()}").join(", ")
}

test "the grade rises as the pipe falls" {
  route = samples.route([(0, 2120), (100, 2090), (200, 2060), (300, 2030), (400, 2000)])
  expect laid(route, :uniform(50), 2) == "0-2 50 mm PN10, 2-4 50 mm PN16"
  expect laid(route, :uniform(50), 0) == "0-3 50 mm PN10, 3-4 50 mm PN16"
  expect laid(route, :uniform(75), 2) == "none"
  expect laid(route, :reduced(75, 50, 2), 2) == "0-1 75 mm PN6, 1-2 75 mm PN10, 2-4 50 mm PN16"
}

test "a dip needs a stronger grade on both of its sides" {
  route = samples.route([(0, 2120), (100, 2090), (200, 2010), (300, 2080), (400, 2070)])
  expect laid(route, :uniform(50), 0) == "0-1 50 mm PN10, 1-3 50 mm PN16, 3-4 50 mm PN10"
}

test "a rating that's exactly enough will do, and a hair less won't" {
  route = samples.route([(0, 2100), (200, 2000)])
  expect laid(route, :uniform(50), 0.19) == "0-1 50 mm PN10"
  expect laid(route, :uniform(50), 0.190001) == "0-1 50 mm PN16"
}

test "a pipe keeps its size or narrows at one inner point" {
  route = samples.route([(0, 30), (100, 20), (200, 10), (300, 0)])
  expect sizings(route, samples.pipes())
    == [:uniform(50), :uniform(75), :reduced(75, 50, 1), :reduced(75, 50, 2)]
}
