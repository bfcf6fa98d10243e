import ./samples { profile_header }

fn problem(rows: Str) -> Text {
  _ = read_routes(profile_header + rows) catch e { return e.message }
  "none"
}

test "each intake has a route down to the turbine" {
  routes = read_routes(
    profile_header + "Tarn,0,2100,900,60\n,80,2080,,\n,200,2050,500,100\nHut,400,2000,,\n"
  )
  expect routes.map(route => route.intake) == [
    Intake { name: "Tarn", price: 900, share: 60 },
    Intake { name: "at 200.00 m", price: 500, share: 100 },
  ]

  expect routes.map(route => route.length(0, route.end())) == [400, 200]
  expect routes.map(route => route.standing_pressure(route.end())) == [9.81, 4.905]
  expect routes.all(route => route.first_barrier() is none)
}

test "ground that's as high as the intake is a barrier" {
  routes =
    read_routes(profile_header + "Tarn,0,2100,900,60\n,80,2080,,\n,200,2100,,\nHut,400,2000,,\n")
  expect routes[0].first_barrier() == Point { distance: 200, elevation: 2100 }
}

test "refuses a profile that can't be a hillside" {
  expect problem("") == "no point has an intake"
  expect problem("A,0,10,,\nB,20,0,,\n") == "no point has an intake"
  expect problem("A,0,10,1,100\n") == "the last point is the turbine, and can't be an intake"
  expect problem("A,0,10,1,\nB,20,0,,\n")
    == "an intake needs both intake_eur and flow_percent, on line 2"
  expect problem("A,20,10,1,100\nB,20,10,,\n")
    == "the distance has to grow, but goes from 20.00 m to 20.00 m"
  expect problem("A,0,10,1,100\nB,9.99,{each(0, 20)},,\n")
    == "from 0.00 m to 9.99 m, the elevation changes by more than the slope distance"
  expect problem("A,0,10,1,100\nB,10,0,,\n") == "none"
}

test "two intakes can't have one name, though other points can" {
  expect problem("Bach,0,30,1,100\nBach,20,20,1,100\nHut,40,10,,\n") == "Bach is listed twice"
  expect problem("Bach,0,30,1,100\nBach,20,20,,\nBach,40,10,,\n") == "none"
}
