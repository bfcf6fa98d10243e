#!/usr/bin/env python3
"""Runs the built program on a large project, and checks what it prints against the input files.

The arithmetic here is this script's own, so that it can't share a slip with the program.
"""
import argparse, csv, math, os, re, subprocess, tempfile
from collections import Counter, defaultdict, namedtuple
from decimal import Decimal

import large_project
from large_project import REDUCER_EUR, RESERVE, SURGE, TURBINE_EUR, YEARS, Battery

NO_BATTERY = Battery("none", 0, 0, 0, None)

# The design that the report shows, with its parts as the input files have them.
Design = namedtuple("Design", "intake sections nozzle count battery cost generator_kwh")
Section = namedtuple("Section", "label pipe start end")


def run(folder, *options):
    command = [os.environ["PROGRAM"], folder, *options]
    return subprocess.run(command, check=True, capture_output=True, text=True).stdout


def table(report, title):
    """The rows under a title and its header, split into cells."""
    block = next(block for block in report.split("\n\n") if block.startswith(title))
    return [re.split(r"  +", line.strip()) for line in block.splitlines()[2:]]


def euros(cell):
    return Decimal(cell.replace(",", ""))


def read_design(project, report):
    """The design that's shown is the last on the list."""
    _, cost, _, _, nozzles, battery, *_, generator_kwh = table(report, "Designs by cost")[-1]
    count, _, nozzle = nozzles.split()
    intake = re.search(r"^Design \d+: intake (\w+),", report, re.M)[1]
    pipes = {f"{pipe.size_mm} mm {pipe.grade}": pipe for pipe in project.pipes}
    return Design(
        intake=next(row for row in project.profile if row.point == intake),
        sections=[
            Section(label, pipes[label], Decimal(start), Decimal(end))
            for label, start, end, _, _ in table(report, "Pipe sections")
        ],
        nozzle=next(row for row in project.nozzles if row.name == nozzle),
        count=int(count),
        battery=next(row for row in project.batteries + [NO_BATTERY] if row.name == battery),
        cost=cost,
        generator_kwh=int(generator_kwh),
    )


def read_steps(report):
    """The draw and the watts with each number of nozzles open, from none on."""
    rows = table(report, "Nozzles to open")
    return [(Decimal(0), 0)] + [(Decimal(taken), int(watts)) for _, _, taken, _, _, watts in rows]


def check_sections(project, design):
    reached = design.intake.slope_distance_m
    for label, pipe, start, end in design.sections:
        assert start == reached, "the sections have no gap"
        points = [row for row in project.profile if start <= row.slope_distance_m <= end]
        drop = design.intake.elevation_m - min(row.elevation_m for row in points)
        assert pipe.rating_bar >= drop * Decimal("0.0981") + SURGE, f"{label} is too weak"
        reached = end
    assert reached == project.profile[-1].slope_distance_m, "the pipe reaches the turbine"

    materials = {section.pipe.roughness_mm for section in design.sections}
    assert materials == {pipe.roughness_mm for pipe in project.pipes}, "it uses each material"


def check_bill(project, design, report):
    intake, nozzle, battery = design.intake, design.nozzle, design.battery
    lengths = Counter()
    prices = {
        f"Intake {intake.point}": intake.intake_eur,
        "Reducer": REDUCER_EUR,
        "Turbine": TURBINE_EUR,
        f"Nozzle {nozzle.name}": nozzle.eur,
        f"Battery {battery.name}": battery.eur,
    }
    for label, pipe, start, end in design.sections:
        lengths[f"Pipe {label}"] += end - start
        prices[f"Pipe {label}"] = Decimal(pipe.eur_per_m)

    *lines, total = table(report, "Bill of materials")
    bought = {item: int(quantity.split()[0]) for item, quantity, _, _ in lines}
    assert all(bought[item] == math.ceil(length) for item, length in lengths.items())
    assert bought[f"Nozzle {nozzle.name}"] == design.count
    is_billed = lines[-1][0] == f"Battery {battery.name}"
    assert (battery != NO_BATTERY) == bool(project.batteries) == is_billed
    assert all(euros(price) == prices[item] for item, _, price, _ in lines)
    assert sum(bought[item] * euros(price) for item, _, price, _ in lines) == euros(total[-1])
    assert design.cost == total[-1]


def friction(sections, flow):
    """The head that's lost, by Colebrook's equation, which the program doesn't use."""
    lost = 0
    for _, pipe, start, end in sections:
        bore, roughness = float(pipe.bore_mm) / 1000, pipe.roughness_mm / 1000
        speed = flow / (math.pi / 4 * bore**2)
        reynolds, factor = speed * bore / 1.52e-6, 0.02
        for _ in range(20):
            factor = (-2 * math.log10(roughness / bore / 3.7 + 2.51 / reynolds / factor**0.5)) ** -2
        lost += 1.1 * factor * float(end - start) / bore * speed**2 / (2 * 9.81)
    return lost


def check_nozzles(project, design, report):
    """Swamee and Jain's factor is within 2% of Colebrook's here."""
    head = design.intake.elevation_m - project.profile[-1].elevation_m
    rows = table(report, "Nozzles to open")
    assert len(rows) == design.count
    for opened, needed, taken, _, _, watts in rows:
        # The draw was rounded up to 0.001 L/s, so the true flow lies between `low` and `high`.
        low, high = (float(taken) - 0.001) / 1000, float(taken) / 1000
        area = int(opened) * math.pi / 4 * (design.nozzle.jet_mm / 1000) ** 2
        slow, fast = low / area, high / area
        least = 0.98 * friction(design.sections, low) + (slow / 0.97) ** 2 / (2 * 9.81)
        most = 1.02 * friction(design.sections, high) + (fast / 0.97) ** 2 / (2 * 9.81)
        assert least <= head <= most, "friction and the jets use up the head"
        assert math.floor(620 * low * slow**2 / 2) <= int(watts) <= 620 * high * fast**2 / 2
        assert Decimal(needed) == Decimal(taken) + RESERVE + project.drinking


def check_water(project, design, steps, day):
    date, asked = day["date"], project.drinking
    stream, taken = Decimal(day["stream_l_s"]), Decimal(day["taken_l_s"])
    drunk = Decimal(day["drinking_l_s"])
    flow = project.flows[date] * design.intake.flow_percent / 100
    assert 0 <= flow - stream < Decimal("0.001")
    assert taken == drunk == 0 or flow - drunk - taken >= RESERVE, f"the reserve is taken on {date}"
    assert taken == 0 or drunk == asked, f"the turbine has the drinking water on {date}"
    assert drunk == min(asked, max(stream - RESERVE, 0))
    assert drunk + taken + Decimal(day["left_l_s"]) == stream

    spare = flow - RESERVE - asked
    opened = max(n for n, (draw, _) in enumerate(steps) if n == 0 or draw <= spare)
    assert (int(day["nozzles"]), taken, int(day["watts"])) == (opened, *steps[opened])


def check_energy(project, battery, season):
    """Runs the hours of a season's days, whose watts check_water has checked."""
    capacity, power = battery.usable_kwh * 1000, battery.max_kw * 1000
    efficiency = Decimal(str(battery.efficiency_percent))
    charge = 0
    for day in season:
        needs, watts, given = project.hours_on(day["date"][5:]), int(day["watts"]), 0
        for load in needs:
            gain = int(min(max(watts - load, 0), power) * efficiency / 100)
            drawn = min(max(load - watts, 0), power, charge)
            charge = min(charge + gain, capacity) - drawn
            given += drawn

        direct = sum(min(watts, load) for load in needs)
        made = sum(needs) - direct - given
        printed = [int(day[f"{part}_wh"]) for part in ("direct", "battery", "generator", "stored")]
        assert printed == [direct, given, made, charge], f"the energy on {day['date']}"
        supply = "full" if made == 0 else "idle" if made == sum(needs) else "partial"
        assert day["supply"] == supply
        assert int(day["demand_watts"]) == max(needs)


def check_days_supplied(report, seasons):
    rows = table(report, "Days supplied")
    assert [row[0] for row in rows] == list(seasons) and len(rows) == YEARS
    for opening, *counts, days in rows:
        counts = [int(count) for count in counts]
        supplies = Counter(day["supply"] for day in seasons[opening])
        assert counts == [supplies[kind] for kind in ("full", "partial", "idle")]
        assert sum(counts) == int(days) == 137


def check_shortages(project, report, seasons):
    title, expected = "Days short of drinking water", []
    for opening, season in seasons.items():
        drunk = [Decimal(day["drinking_l_s"]) for day in season]
        short = [flow for flow in drunk if flow < project.drinking]
        expected.append([opening, str(len(short)), str(short.count(0))])

    is_ever_short = any(short != "0" for _, short, _ in expected)
    assert is_ever_short == (project.drinking > 0), "some days are too dry for the drinking water"
    assert (title in report) == is_ever_short
    if is_ever_short:
        assert table(report, title) == expected


def check_energy_totals(design, report, seasons):
    """check_energy has shown that each day's three parts add up to what the hut needs."""
    rows = table(report, "Energy in each season")
    assert [row[0] for row in rows] == list(seasons)
    for opening, *cells in rows:
        parts = [
            sum(int(day[f"{part}_wh"]) for day in seasons[opening])
            for part in ("direct", "battery", "generator")
        ]
        assert [Decimal(cell) * 1000 for cell in cells] == [sum(parts), *parts]
    assert design.generator_kwh == math.ceil(max(Decimal(row[-1]) for row in rows))


def check(project, report, diary):
    """`diary` is what --days prints."""
    design = read_design(project, report)
    check_sections(project, design)
    check_bill(project, design, report)
    check_nozzles(project, design, report)

    steps, seasons = read_steps(report), defaultdict(list)
    for day in csv.DictReader(diary.splitlines()):
        check_water(project, design, steps, day)
        seasons[f"{day['date'][:4]}-{project.opens}"].append(day)
    for season in seasons.values():
        check_energy(project, design.battery, season)

    check_days_supplied(report, seasons)
    check_shortages(project, report, seasons)
    check_energy_totals(design, report, seasons)


def main():
    parser = argparse.ArgumentParser(description=__doc__)
    parser.add_argument("--points", type=int, default=100, help="survey this many, 20 or more")
    parser.add_argument("--mixed", action="store_true", help="sell a wider, rougher steel too")
    parser.add_argument("--batteries", action="store_true", help="with hourly demand, sell four")
    parser.add_argument("--drinking", action="store_true", help="ask for more than dry days have")
    project = large_project.make(**vars(parser.parse_args()))

    with tempfile.TemporaryDirectory() as folder:
        project.write(folder)
        check(project, run(folder), run(folder, "--days"))


if __name__ == "__main__":
    main()
