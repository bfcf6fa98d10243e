import ./demand
import ./hydraulics
import ./obstacles { Obstacle }
import ./profile { Intake, Point }
import ./samples { Level }
import ./units { Bar, Elevation, Euros, Flow, Pressure, Price, Watts }

const profile_text = """
  point,slope_distance_m,elevation_m,intake_eur,flow_percent
  Tarn,0,2120,1500,70
  ,100,2095,,
  Bridge,200,2060,1000,100
  ,300,2025,,
  Hut,400,2000,,
  """

fn sample_project(
  flows: [Flow],
  hut: Site = samples.summer_hut(),
  hillside: Str = profile_text,
) -> Project {
  Project {
    hut,
    history: samples.history(flows, hut),
    routes: profile.read_routes(hillside),
    pipes: samples.pipes(),
    nozzles: [
      samples.nozzle(4),
      Nozzle { ..samples.nozzle(7), price: 350 },
      Nozzle { ..samples.nozzle(11), price: 420 },
    ],
    batteries: [],
  }
}

// A plain model, which shares only the jet solver and the laying of pipe with the search. It counts
// in cents and millilitres, tries every number of nozzles on every day, and runs every hour.
data Merit { cents: Int, worst: Int, total: Int }

fn model_cents(project: Project, laid: Penstock, nozzle: Nozzle, count: Int) -> Int {
  var cents =
    laid.route.intake.price.units + project.hut.turbine_price.units + nozzle.price.units * count
  for pipe in project.pipes {
    centimetres = laid.sections.filter(section => section.pipe == pipe).sum(section => {
      laid.route.points[section.to].distance.units - laid.route.points[section.from].distance.units
    })

    cents += centimetres.ceil_div(100) * pipe.price_per_metre.units
  }

  sizes = Set.of(laid.sections.map(section => section.pipe.size))
  cents + (sizes.size - 1) * project.hut.reducer_price.units
}

// The most whole watts that any number of open nozzles gives, on each day of each season.
fn model_watts(project: Project, laid: Penstock, nozzle: Nozzle, count: Int) -> List<List<Int>> {
  hut = project.hut
  var choices = List<hydraulics.Jets>()
  for open in 1..=count {
    if hydraulics.jets(laid, nozzle, open, hut.fittings) is some(jets) { choices.push(jets) }
  }

  project.history.seasons.map(season => season.days.map(day => {
    at_intake = day.gauged.units * laid.route.intake.share.units / 10_000
    spare = at_intake - hut.drinking.units - hut.reserve.units
    power = choices.filter(jets => jets.flow * 1e6 <= F64(spare)).map(jets => jets.power).max()
    ((power else 0.0) * F64(hut.efficiency) / 100.0).floor().to_int() else panic("it's finite")
  }))
}

fn model_full_days(days: [seasons.Day], watts: [Int], battery: Battery?) -> Int {
  var charge = 0, full = 0
  for i, day in days {
    var generated = 0
    for load in day.demand.hours {
      var lacking = max(load - watts[i], 0)
      if battery is some(fitted) {
        taken = min(max(watts[i] - load, 0), fitted.power.units)
        charge = min(charge + taken * fitted.efficiency.units / 10_000, fitted.capacity.units)
        given = min(lacking, min(charge, fitted.power.units))
        charge -= given
        lacking -= given
      }

      generated += lacking
    }

    if generated == 0 { full += 1 }
  }

  full
}

// With no battery, and with each.
fn model_merits(project: Project, laid: Penstock, nozzle: Nozzle, count: Int) -> List<Merit> {
  watts = model_watts(project, laid, nozzle, count)
  var batteries: List<Battery?> = [none]
  for battery in project.batteries { batteries.push(battery) }

  batteries.map(battery => {
    full_days = List.filled_by(watts.size, i => {
      model_full_days(project.history.seasons[i].days, watts[i], battery)
    })

    Merit {
      cents: model_cents(project, laid, nozzle, count) + (battery?.price.units else 0),
      worst: full_days.min() else panic("there's a season"),
      total: full_days.sum(),
    }
  })
}

fn model_sizings(route: Route, pipes: [Pipe]) -> List<penstock.Sizing> {
  var all = List<penstock.Sizing>()
  for upper in pipes {
    all.push_unique(:uniform(upper.size))
    for lower in pipes.filter(pipe => pipe.size < upper.size) {
      for at in 1..route.points.size - 1 { all.push_unique(:reduced(upper.size, lower.size, at)) }
    }
  }

  all
}

fn model(project: Project) -> List<Merit> {
  var all = List<Merit>()
  for route in project.routes {
    for sizing in model_sizings(route, project.pipes) {
      for grading in Grading.all {
        laid = penstock.lay(Frozen.of(route), sizing, grading, project.pipes, project.hut.surge)
          else continue
        for nozzle in project.nozzles {
          for count in 1..=project.hut.max_nozzles {
            all.append(model_merits(project, laid, nozzle, count))
          }
        }
      }
    }
  }

  var listed = List<Merit>(), to_beat = (0, 0)
  for merit in all.sorted_by(each => (each.cents, -each.worst, -each.total)) {
    if (merit.worst, merit.total) <= to_beat { continue }
    to_beat = (merit.worst, merit.total)
    listed.push(merit)
  }

  listed
}

fn merits(found: Study) -> List<Merit> {
  found.proposals.map(each => Merit {
    cents: each.design.bill.total.units,
    worst: each.tallies.map(tally => tally.full).min() else panic("there's a season"),
    total: each.tallies.sum(tally => tally.full),
  })
}

// Adds a size between the sample's two.
fn with_middle_size(project: Project, price_per_metre: Price) -> Project {
  middle = Pipe {
    size: 63,
    grade: "PN16",
    bore: 51.4,
    rating: 16,
    roughness: 0.01,
    price_per_metre,
  }

  Project { ..project, pipes: project.pipes + [middle] }
}

test "lists the same costs and days as a plain model" (
  levels: [Level; 8],
  low: Level,
  high: Level,
  reserve: Level,
  drinking: Level,
  surge: Level,
  middle_price: Level?,
) {
  sample = samples.summer_hut()
  hut = Site {
    ..sample,
    demand: [
      site.Period { ..sample.demand[0], watts: 100 + low * 60 },
      site.Period { ..sample.demand[1], watts: 300 + high * 110 },
    ],
    reserve: units.LitresPerSecond.units(reserve * 100),
    drinking: units.LitresPerSecond.units(drinking * 70),
    surge: Bar.units(surge * 400_000),
  }

  var project = sample_project(flows_at(levels), hut)
  if middle_price is some(level) { project = with_middle_size(project, Euros(5 + level)) }
  found = study(project)
  expect merits(found) == model(project)

  for listed in found.proposals {
    expect listed.design.penstock.surge == hut.surge
    expect listed.design.stream == Stream {
      share: listed.design.penstock.route.intake.share,
      reserve: hut.reserve,
      drinking: hut.drinking,
    }
  }
}

// A grade of one of the sample's sizes, whose own bores are from 40.8 to 44 mm and 66 to 69 mm.
data Offer { is_large: Bool, bore: Level, rating: Level, roughness: Level, price: Level }

// Its bore is from 36 to 51 mm or from 61 to 76 mm, and it costs from 4 to 19 euros.
fn Offer.pipe(self, number: Int) -> Pipe {
  size = if @is_large { 75 } else { 50 }
  Pipe {
    size,
    grade: "Offer {number}",
    bore: units.Millimetres(size - 14 + @bore),
    rating: Bar(5 + @rating),
    roughness: units.Millimetres.units(@roughness * 1000),
    price_per_metre: Euros(4 + @price),
  }
}

fn offered(offers: [Offer]) -> List<Pipe> { List.filled_by(offers.size, i => offers[i].pipe(i)) }

fn flows_at(levels: [Level]) -> List<Flow> {
  levels.map(level => units.LitresPerSecond.units(500 + level * 450))
}

test "lists the same costs and days as a plain model, from a catalog of mixed materials" (
  levels: [Level; 8],
  offers: [Offer; 4],
) {
  sample = sample_project(flows_at(levels))
  project = Project { ..sample, pipes: sample.pipes + offered(offers) }
  expect merits(study(project)) == model(project)
}

// It holds up to 15.1 kWh, gives up to 1.51 kW, and costs up to 1,500 euros.
data BatteryOffer { capacity: Level, power: Level, efficiency: Level, price: Level }

fn BatteryOffer.battery(self, number: Int) -> Battery {
  Battery {
    name: "Offer {number}",
    capacity: units.Kilos.units(100 + @capacity * 1000),
    power: units.Kilos.units(10 + @power * 100),
    efficiency: units.Percent.units(10_000 - @efficiency * 333),
    price: Euros(@price * 100),
  }
}

// The hut's demand is steady for two days, and then changes every three hours.
test "lists the same costs and days as a plain model, with hourly demand and batteries" (
  levels: [Level; 12],
  steady: Level,
  loads: [Level; 8],
  offers: [BatteryOffer; 2],
  drinking: Level,
) {
  sample = samples.summer_hut()
  hourly_watts = List.filled_by(24, hour => demand.Load(loads[hour / 3] * 120 + hour % 3))
  hut = Site {
    ..sample,
    demand: [
      site.Period { ..sample.demand[0], watts: 100 + steady * 60 },
      site.Period { ..sample.demand[1], watts: none, hourly_watts },
    ],
    drinking: units.LitresPerSecond.units(drinking * 70),
  }

  batteries = List.filled_by(offers.size, i => offers[i].battery(i))
  project = Project { ..sample_project(flows_at(levels), hut), batteries }
  found = study(project)
  expect merits(found) == model(project)

  // An intake is ruled out just if none of its designs is useful, however well the others do.
  for route in project.routes {
    expect found.rejections.any(rejection => rejection.intake == route.intake)
      == model(Project { ..project, routes: [route] }).is_empty()
  }
}

// The sample's catalog is of one material, whose cheaper grades are also wider.
test "a grade that's narrower or dearer than the rest never hides their designs" (
  levels: [Level; 8],
  offers: [Offer; 4],
) {
  project = sample_project(flows_at(levels))
  only_narrower = each(true, false)
  added = offered(offers).filter(extra => project.pipes.all(pipe => {
    pipe.size != extra.size
      or if only_narrower {
        extra.bore < pipe.bore
      } else {
        extra.price_per_metre > pipe.price_per_metre
      }
  }))

  after = merits(study(Project { ..project, pipes: added + project.pipes }))
  for before in merits(study(project)) {
    expect after.any(merit => {
      merit.cents <= before.cents and (merit.worst, merit.total) >= (before.worst, before.total)
    })
  }
}

test "paying more buys a higher intake and more nozzles" {
  project = sample_project([3.3, 2.7, 4.2, 6, 3, 2.8, 3.9, 9])
  found = study(project)
  expect merits(found) == model(project)
  expect found.proposals.map(each => {
    "{each.design.penstock.route.intake.name} {each.design.schedule.steps.size} {each.design.nozzle.name}"
  }) == ["Bridge 2 N7", "Bridge 1 N11", "Tarn 1 N7", "Tarn 3 N4"]
}

// 50 mm would suck air in the flat first stretch, and no 75 mm grade is rated for the last.
test "a pipe narrows past a size that's too dear" {
  hillside = profile_text.replace("2095", "2119.6").replace("1000,100", ",")
  project = with_middle_size(sample_project([9, 9, 9, 9], samples.summer_hut(), hillside), 30)
  found = study(project)
  expect merits(found) == model(project)
  expect Set.of(found.proposals[0].design.penstock.sections.map(each => each.pipe.size)).keys()
    == [75, 50]
}

// Every pipe costs the same and the reducer is free, so only the order of the search decides.
test "of designs with the same cost and days, the first found stays" {
  hut = Site { ..samples.summer_hut(), efficiency: 100, reducer_price: 0 }
  sample = sample_project([9, 9, 9, 9], hut)
  route = sample.routes[1]
  project = Project {
    ..sample,
    routes: ["Left", "Right"].map(name => Route {
      ..route,
      intake: Intake { ..route.intake, name },
    }),
    pipes: sample.pipes.reversed().map(pipe => Pipe { ..pipe, price_per_metre: 7 }),
    nozzles: [samples.nozzle(12), samples.nozzle(11)],
  }

  [only] = study(project).proposals else panic("one design supplies every day")
  expect only.design.penstock.route.intake.name == "Left"
  expect only.design.penstock.sections.all(section => section.pipe.size == 50)
  expect only.design.nozzle.name == "N12"
}

// Each pipe is a size, a bore and a rating. They all cost the same and the reducer is free, so only
// the order of the search decides. A bore of 20 mm is too narrow to supply any day.
fn first_of_equals(routes: [Route], pipes: [(Int, units.Diameter, Pressure)]) -> Text {
  sample = sample_project([9, 9, 9, 9], Site { ..samples.summer_hut(), reducer_price: 0 })
  project = Project {
    ..sample,
    routes,
    pipes: pipes.map(((size, bore, rating)) => {
      Pipe {
        size,
        grade: "PN{rating.to_int(:down)}",
        bore,
        rating,
        roughness: 0,
        price_per_metre: 7,
      }
    }),
    nozzles: [samples.nozzle(11)],
  }

  [only] = study(project).proposals else panic("one design supplies every day")
  expect only.score.total == 4
  laid = only.design.penstock
  "{laid.route.intake.name}: {laid.sections.map(section => section.pipe.label()).join(", ")}"
}

fn straight_route(name: Str, fall: Elevation) -> Route {
  Route {
    intake: Intake { name, price: 1000, share: 100 },
    points: [Point { distance: 0, elevation: fall }, Point { distance: 200, elevation: 0 }],
  }
}

test "among equal designs, the cheapest grading comes before the narrower pipe" {
  routes = [straight_route("Low", 80)]
  expect first_of_equals(routes, [(50, 20, 10), (50, 48, 16)]) == "Low: 50 mm PN16"
  expect first_of_equals(routes, [(50, 20, 10), (50, 48, 16), (75, 66, 10)]) == "Low: 75 mm PN10"
}

// PN10 is rated only for the low intake, so the high one gets the wide grade by either grading.
test "among equal designs, the earlier intake comes before the cheapest grading" {
  routes = [straight_route("Low", 80), straight_route("High", 100)]
  expect first_of_equals(routes, [(50, 20, 10), (50, 48, 16)]) == "Low: 50 mm PN16"
  expect first_of_equals(routes.reversed(), [(50, 20, 10), (50, 48, 16)]) == "High: 50 mm PN16"
}

fn obstacles_in(project: Project) -> List<Obstacle> {
  study(project).rejections.map(rejection => rejection.obstacle)
}

// The cheapest grade is narrower than two of the jets, and gives the third no power.
test "an intake's reason for being ruled out counts the widest grading" {
  wide = Pipe { ..samples.pipes()[0], size: 21 }
  thin = Pipe { ..wide, grade: "Thin", bore: 5.25, price_per_metre: 1 }
  dry = sample_project([1, 1, 0, 1])
  expect obstacles_in(Project { ..dry, pipes: [thin] }) == [:no_jet, :no_jet]
  expect obstacles_in(Project { ..dry, pipes: [wide] }) == [:water, :power_or_water(529)]
  expect obstacles_in(Project { ..dry, pipes: [thin, wide] }) == [:water, :power_or_water(529)]
}

test "says why an intake is of no use" {
  hut = samples.summer_hut()
  plenty: List<Flow> = [9, 9, 9, 9]
  expect obstacles_in(sample_project(plenty)) == []
  expect obstacles_in(sample_project([1, 1, 0, 1])) == [:water, :water]
  expect obstacles_in(sample_project(plenty, Site { ..hut, surge: 5 })) == [:pressure(16.772)]
  expect obstacles_in(sample_project(plenty, hut, profile_text.replace("2025", "2061")))
    == [:barrier(Point { distance: 300, elevation: 2061 })]
  expect obstacles_in(sample_project(plenty, Site { ..hut, efficiency: 1 }))
    == [:power(24), :power(32)]
}

test "an intake that could just meet some demand lacks water on those days" {
  hut = samples.summer_hut()
  weak = Site {
    ..hut,
    efficiency: 1,
    demand: [site.Period { ..hut.demand[0], watts: 32 }, hut.demand[1]],
  }

  expect obstacles_in(sample_project([1, 1, 1, 1], weak)) == [:power(24), :power_or_water(32)]
}

// The mean of these hours is under 2 W.
test "an intake's reason for being ruled out goes by each period's highest hour" {
  hut = samples.summer_hut()
  hourly_watts = List.filled_by(24, hour => demand.Load(if hour == 18 { 32 } else { 0 }))
  dinner = site.Period { ..hut.demand[0], watts: none, hourly_watts }
  weak = Site { ..hut, efficiency: 1, demand: [dinner] }
  expect obstacles_in(sample_project([1, 1, 1, 1], weak)) == [:power(24), :water]
  expect obstacles_in(sample_project([999, 999, 999, 999], weak)) == [:power(24)]
}

// Whatever a flood doesn't cure isn't the stream's fault.
test "an intake is ruled out for just what it lacks" (levels: [Level; 4], low: Level, high: Level) {
  sample = samples.summer_hut()
  hut = Site {
    ..sample,
    demand: [
      site.Period { ..sample.demand[0], watts: 300 + low * 200 },
      site.Period { ..sample.demand[1], watts: 300 + high * 200 },
    ],
  }

  project = sample_project(levels.map(level => units.LitresPerSecond.units(level * 200)), hut)
  flood = sample_project([999, 999, 999, 999], hut)
  for rejection in study(project).rejections {
    routes = project.routes.filter(route => route.intake == rejection.intake)
    days_in_flood = model(Project { ..flood, routes }).last()?.total else 0
    expect (rejection.obstacle is :water) == (days_in_flood == 4)
    expect (rejection.obstacle is :power(_)) == (days_in_flood == 0)
  }
}

test "a pipe that would suck air is told apart from too little power" {
  flat_start = profile_text.replace("2095", "2119.99")
  expect obstacles_in(sample_project([9, 9, 9, 9], samples.summer_hut(), flat_start)) == [:no_jet]
}

test "of seasons with equally few full days, the one with more idle days is the worst" {
  listed = study(sample_project([9, 9, 9, 9])).proposals[0]
  damp = Tally { full: 1, partial: 3, idle: 0 }
  dry = Tally { full: 1, partial: 1, idle: 2 }
  patchy = Tally { full: 2, partial: 0, idle: 3 }
  expect Proposal { ..listed, tallies: [patchy, damp, dry] }.worst_season() == dry
  expect Proposal { ..listed, tallies: [dry, damp, patchy] }.worst_season() == dry
}

test "the generator's busiest season needn't be the worst" {
  listed = study(sample_project([9, 9, 9, 9])).proposals[0]
  damp = Tally { full: 1, partial: 3, idle: 0, energy: storage.Energy { generator: 30 } }
  dry = Tally { full: 3, partial: 0, idle: 1, energy: storage.Energy { generator: 12_000 } }
  expect Proposal { ..listed, tallies: [damp, dry, damp] }.most_generated() == 12_000
}
