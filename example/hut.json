{
  "opens": "06-10",
  "closes": "09-30",
  "demand": [
    { "from": "06-10", "watts": 1800 },
    { "from": "07-10", "watts": 2800 },
    { "from": "09-05", "watts": 1600 }
  ],
  "reserved_flow_l_s": 1.2,
  "surge_allowance_bar": 3,
  "fittings_percent": 10,
  "efficiency_percent": 62,
  "max_nozzles": 4,
  "turbine_eur": 14000,
  "reducer_eur": 90
}
