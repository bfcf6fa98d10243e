{
  "opens": "06-10",
  "closes": "09-30",
  "demand": [
    { "from": "06-10", "hourly_watts": [
      540, 540, 540, 540, 540, 540, 3240, 3240, 1260, 1260, 1260, 1260,
      3240, 3240, 1260, 1260, 1260, 4140, 4140, 4140, 1980, 1980, 900, 900
    ] },
    { "from": "07-10", "hourly_watts": [
      840, 840, 840, 840, 840, 840, 5040, 5040, 1960, 1960, 1960, 1960,
      5040, 5040, 1960, 1960, 1960, 6440, 6440, 6440, 3080, 3080, 1400, 1400
    ] },
    { "from": "09-05", "hourly_watts": [
      480, 480, 480, 480, 480, 480, 2880, 2880, 1120, 1120, 1120, 1120,
      2880, 2880, 1120, 1120, 1120, 3680, 3680, 3680, 1760, 1760, 800, 800
    ] }
  ],
  "reserved_flow_l_s": 1.2,
  "surge_allowance_bar": 3,
  "fittings_percent": 10,
  "efficiency_percent": 62,
  "max_nozzles": 4,
  "turbine_eur": 14000,
  "reducer_eur": 90
}
