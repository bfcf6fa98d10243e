#!/usr/bin/env python3
"""Runs the built program on a large project, and checks what it prints against the input files.

The arguments, which are optional, are the number of surveyed points, and then `mixed` to have a
wider and rougher steel on sale beside the PE, `batteries` for hourly demand and four batteries, or
`drinking` for more drinking water than the driest days have. With `files`, it only writes the input.
"""
import csv, datetime, json, math, os, random, re, subprocess, sys
from collections import Counter
from decimal import Decimal

POINTS = int(sys.argv[1]) if len(sys.argv) > 1 else 100
IS_MIXED = "mixed" in sys.argv[2:]
HAS_BATTERIES = "batteries" in sys.argv[2:]
DRINKING = Decimal("1.125" if "drinking" in sys.argv[2:] else 0)
YEARS, RESERVE, SURGE = 40, Decimal("1.5"), Decimal("2.5")
random.seed(1)


def write(name, header, rows):
    with open(name, "w") as file:
        file.write(header + "\n")
        csv.writer(file).writerows(rows)


def run(*options):
    command = [os.environ["PROGRAM"], ".", *options]
    return subprocess.run(command, check=True, capture_output=True, text=True).stdout


def table(report, title):
    """The rows under a title and its header, split into cells."""
    block = next(block for block in report.split("\n\n") if block.startswith(title))
    return [re.split(r"  +", line.strip()) for line in block.splitlines()[2:]]


def euros(cell):
    return Decimal(cell.replace(",", ""))


def friction(runs, flow):
    """The head lost in runs of pipe, by Colebrook's equation, which the program doesn't use."""
    lost = 0
    for bore, roughness, length in runs:
        speed = flow / (math.pi / 4 * bore**2)
        reynolds, factor = speed * bore / 1.52e-6, 0.02
        for _ in range(20):
            factor = (-2 * math.log10(roughness / bore / 3.7 + 2.51 / reynolds / factor**0.5)) ** -2
        lost += 1.1 * factor * length / bore * speed**2 / (2 * 9.81)
    return lost


# An uneven hillside of 2 km, with 10 intakes in its upper half.
elevations, shares, profile = {}, {}, []
for i in range(POINTS):
    distance = Decimal(200_000 * i // POINTS) / 100
    height = 2300 - float(distance) / 9 + 6 * math.sin(float(distance) / 45)
    elevations[distance] = Decimal(f"{height:.2f}")
    intake = ["", ""]
    if i % (POINTS // 20) == 0 and len(shares) < 10:
        shares[f"P{i}"] = 73 + 3 * len(shares)
        intake = [random.randrange(2000, 7000), shares[f"P{i}"]]
    profile.append([f"P{i}", distance, elevations[distance], *intake])
write("profile.csv", "point,slope_distance_m,elevation_m,intake_eur,flow_percent", profile)

pipes = []
for size in (40, 50, 63, 75, 90, 110, 125, 140, 160, 180):
    for rating, ratio in ((6, 26), (10, 17), (16, 11), (20, 9), (25, 7.4)):
        wall = size / ratio
        price = 4 + wall * (size - wall) / 50
        pipes.append([size, f"PN{rating}", f"{size - 2 * wall:.1f}", rating, 0.03, f"{price:.2f}"])
    if IS_MIXED:
        pipes.append([size, "Steel", f"{size * 0.9:.1f}", 40, 0.15, f"{4 + size**2 / 550:.2f}"])
write("pipes.csv", "size_mm,grade,bore_mm,rating_bar,roughness_mm,eur_per_m", pipes)

ratings, walls, prices = {}, {}, {}
for size, grade, bore, rating, roughness, price in pipes:
    ratings[f"{size} mm {grade}"] = rating
    walls[f"{size} mm {grade}"] = float(bore) / 1000, roughness / 1000
    prices[f"Pipe {size} mm {grade}"] = Decimal(price)

nozzles = [[f"N{jet}", jet, 0.97, 300 + 10 * jet] for jet in range(4, 19)]
write("nozzles.csv", "name,jet_mm,velocity_coefficient,eur", nozzles)

gauged = {}
for offset in range(YEARS * 365):
    date = datetime.date(1985, 1, 1) + datetime.timedelta(offset)
    melt = 25 * math.exp(-(((date.timetuple().tm_yday - 170) / 45) ** 2))
    gauged[str(date)] = Decimal(f"{(4 + melt) * random.lognormvariate(0, 0.3):.3f}")
write("flows.csv", "date,flow_l_s", gauged.items())

demand = {"06-01": 2000, "07-01": 4500, "09-01": 3000, "09-20": 1200}
periods = [{"from": day, "watts": watts} for day, watts in demand.items()]
loads = {day: [watts] * 24 for day, watts in demand.items()}
batteries = []
if HAS_BATTERIES:
    meals = [30] * 6 + [180] * 2 + [60] * 4 + [180] * 2 + [70] * 3 + [230] * 3 + [100] * 2 + [40] * 2
    loads = {day: [watts * percent // 100 for percent in meals] for day, watts in demand.items()}
    periods = [{"from": day, "hourly_watts": hours} for day, hours in loads.items()]
    batteries = [
        ["B5", 5, 3, 90, 4000], ["B10", 10, 5, 92.5, 7000],
        ["B20", 20, 6, 90, 12000], ["B60", 60, 10, 87.5, 30000],
    ]
    write("batteries.csv", "name,usable_kwh,max_kw,efficiency_percent,eur", batteries)

with open("hut.json", "w") as file:
    json.dump({
        "opens": "06-01", "closes": "10-15",
        "demand": periods,
        "reserved_flow_l_s": float(RESERVE), "surge_allowance_bar": float(SURGE),
        "fittings_percent": 10, "efficiency_percent": 62, "max_nozzles": 6,
        "turbine_eur": 14000, "reducer_eur": 90,
        **({"drinking_water_l_s": float(DRINKING)} if DRINKING else {}),
    }, file)

if "files" in sys.argv[2:]:
    sys.exit()

report = run()
intake = re.search(r"^Design \d+: intake (\w+),", report, re.M)[1]
_, reached, level, intake_price, _ = next(row for row in profile if row[0] == intake)

lengths, runs = Counter(), []
for pipe, start, end, _, _ in table(report, "Pipe sections"):
    start, end = Decimal(start), Decimal(end)
    assert start == reached, "the sections have no gap"
    lowest = min(height for at, height in elevations.items() if start <= at <= end)
    assert ratings[pipe] >= (level - lowest) * Decimal("0.0981") + SURGE, f"{pipe} is too weak"
    lengths[f"Pipe {pipe}"] += end - start
    runs.append((*walls[pipe], float(end - start)))
    reached = end
assert reached == max(elevations), "the pipe reaches the turbine"
assert len({roughness for _, roughness, _ in runs}) == 1 + IS_MIXED, "the design uses each material"

*lines, total = table(report, "Bill of materials")
bought = {item: int(quantity.split()[0]) for item, quantity, _, _ in lines}
assert all(bought[item] == math.ceil(length) for item, length in lengths.items())
assert sum(bought[item] * euros(price) for item, _, price, _ in lines) == euros(total[-1])
assert table(report, "Designs by cost")[-1][1] == total[-1]

count, _, nozzle = table(report, "Designs by cost")[-1][4].split()
_, jet, _, nozzle_price = next(row for row in nozzles if row[0] == nozzle)
prices |= {f"Intake {intake}": intake_price, "Reducer": 90, "Turbine": 14000}
prices[f"Nozzle {nozzle}"] = nozzle_price
battery = table(report, "Designs by cost")[-1][5]
_, kwh, kw, efficiency, prices[f"Battery {battery}"] = next(
    row for row in batteries + [["none", 0, 0, 0, None]] if row[0] == battery
)
assert (battery != "none") == HAS_BATTERIES == (lines[-1][0] == f"Battery {battery}")
assert all(euros(price) == prices[item] for item, _, price, _ in lines)
assert bought[f"Nozzle {nozzle}"] == int(count)

# Swamee and Jain's factor is within 2% of Colebrook's here. The draw was rounded up to 0.001 L/s,
# so the true flow lies between `low` and `high`.
steps = [(Decimal(0), 0)]
for opened, needed, taken, _, _, watts in table(report, "Nozzles to open"):
    low, high = (float(taken) - 0.001) / 1000, float(taken) / 1000
    slow, fast = (flow / (int(opened) * math.pi / 4 * (jet / 1000) ** 2) for flow in (low, high))
    least = 0.98 * friction(runs, low) + (slow / 0.97) ** 2 / (2 * 9.81)
    most = 1.02 * friction(runs, high) + (fast / 0.97) ** 2 / (2 * 9.81)
    assert least <= level - elevations[reached] <= most, "friction and the jets use up the head"
    assert math.floor(620 * low * slow**2 / 2) <= int(watts) <= 620 * high * fast**2 / 2
    assert Decimal(needed) == Decimal(taken) + RESERVE + DRINKING
    steps.append((Decimal(taken), int(watts)))
assert len(steps) == int(count) + 1

supply, energy, charges = Counter(), Counter(), Counter()
short, dry = Counter(), Counter()
for day in csv.DictReader(run("--days").splitlines()):
    taken, drunk = Decimal(day["taken_l_s"]), Decimal(day["drinking_l_s"])
    flow = gauged[day["date"]] * shares[intake] / 100
    left = flow - drunk - taken
    assert taken == drunk == 0 or left >= RESERVE, f"the reserve is taken on {day['date']}"
    assert taken == 0 or drunk == DRINKING, f"the turbine has the drinking water on {day['date']}"
    assert drunk == min(DRINKING, max(Decimal(day["stream_l_s"]) - RESERVE, 0))
    assert drunk + taken + Decimal(day["left_l_s"]) == Decimal(day["stream_l_s"])
    short[day["date"][:4]] += drunk < DRINKING
    dry[day["date"][:4]] += 0 == drunk < DRINKING

    spare = flow - RESERVE - DRINKING
    opened = max(n for n, (draw, _) in enumerate(steps) if n == 0 or draw <= spare)
    assert (int(day["nozzles"]), taken, int(day["watts"])) == (opened, *steps[opened])
    needs = loads[max(begins for begins in loads if begins <= day["date"][5:])]
    assert int(day["demand_watts"]) == max(needs)
    assert 0 <= flow - Decimal(day["stream_l_s"]) < Decimal("0.001")

    year, watts, given = day["date"][:4], steps[opened][1], 0
    for load in needs:
        gain = int(min(max(watts - load, 0), kw * 1000) * Decimal(str(efficiency)) / 100)
        drawn = min(max(load - watts, 0), kw * 1000, charges[year])
        charges[year] = min(charges[year] + gain, kwh * 1000) - drawn
        given += drawn
    direct = sum(min(watts, load) for load in needs)
    made = sum(needs) - direct - given
    printed = [int(day[f"{column}_wh"]) for column in ("direct", "battery", "generator", "stored")]
    assert printed == [direct, given, made, charges[year]], f"the energy on {day['date']}"
    assert day["supply"] == ("full" if made == 0 else "idle" if made == sum(needs) else "partial")
    supply[year, day["supply"]] += 1
    for column, watt_hours in enumerate([sum(needs), direct, given, made]):
        energy[year, column] += watt_hours
assert any(short.values()) == (DRINKING > 0), "some days are too dry for the drinking water"

seasons = table(report, "Days supplied")
assert len(seasons) == YEARS
for opening, *counts, days in seasons:
    counts = [int(count) for count in counts]
    assert counts == [supply[opening[:4], kind] for kind in ("full", "partial", "idle")]
    assert sum(counts) == int(days) == 137

assert ("Days short of drinking water" in report) == (DRINKING > 0)
if DRINKING:
    assert table(report, "Days short of drinking water") == [
        [opening, str(short[opening[:4]]), str(dry[opening[:4]])] for opening, *_ in seasons
    ]

energies = table(report, "Energy in each season")
assert [row[0] for row in energies] == [row[0] for row in seasons]
for opening, *cells in energies:
    assert [Decimal(cell) * 1000 for cell in cells] == [energy[opening[:4], i] for i in range(4)]
most_made = max(Decimal(row[-1]) for row in energies)
assert int(table(report, "Designs by cost")[-1][-1]) == math.ceil(most_made)
