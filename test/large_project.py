"""Makes up a large project: 10 intakes, 10 pipe sizes, 15 kinds of nozzle and 40 years of flows."""
import csv, datetime, json, math, random
from collections import namedtuple
from dataclasses import dataclass
from decimal import Decimal
from pathlib import Path

YEARS = 40
RESERVE, SURGE = Decimal("1.5"), Decimal("2.5")
TURBINE_EUR, REDUCER_EUR = 14000, 90

# A row of each sheet. The fields are its columns.
Point = namedtuple("Point", "point slope_distance_m elevation_m intake_eur flow_percent")
Pipe = namedtuple("Pipe", "size_mm grade bore_mm rating_bar roughness_mm eur_per_m")
Nozzle = namedtuple("Nozzle", "name jet_mm velocity_coefficient eur")
Battery = namedtuple("Battery", "name usable_kwh max_kw efficiency_percent eur")

STEADY_DEMAND = {"06-01": 2000, "07-01": 4500, "09-01": 3000, "09-20": 1200}

# Each hour's demand, in percent of the steady watts.
MEALS = [30] * 6 + [180] * 2 + [60] * 4 + [180] * 2 + [70] * 3 + [230] * 3 + [100] * 2 + [40] * 2
HOURLY_DEMAND = {
    day: [watts * percent // 100 for percent in MEALS] for day, watts in STEADY_DEMAND.items()
}

BATTERIES = [
    Battery("B5", 5, 3, 90, 4000),
    Battery("B10", 10, 5, 92.5, 7000),
    Battery("B20", 20, 6, 90, 12000),
    Battery("B60", 60, 10, 87.5, 30000),
]


@dataclass(frozen=True)
class Project:
    profile: list
    pipes: list
    nozzles: list
    batteries: list
    flows: dict  # L/s, by the date as it's written
    demand: dict  # steady watts or a list of 24, by the day that they begin
    drinking: Decimal
    opens: str = "06-01"
    closes: str = "10-15"

    def hours_on(self, day):
        """The watts in each hour of a day such as 07-15."""
        needs = self.demand[max(begins for begins in self.demand if begins <= day)]
        return needs if isinstance(needs, list) else [needs] * 24

    def settings(self):
        return {
            "opens": self.opens, "closes": self.closes,
            "demand": [
                {"from": day, "hourly_watts" if isinstance(needs, list) else "watts": needs}
                for day, needs in self.demand.items()
            ],
            "reserved_flow_l_s": float(RESERVE), "surge_allowance_bar": float(SURGE),
            "fittings_percent": 10, "efficiency_percent": 62, "max_nozzles": 6,
            "turbine_eur": TURBINE_EUR, "reducer_eur": REDUCER_EUR,
            **({"drinking_water_l_s": float(self.drinking)} if self.drinking else {}),
        }

    def write(self, folder):
        Path(folder, "hut.json").write_text(json.dumps(self.settings()))
        write_sheet(Path(folder, "flows.csv"), ["date", "flow_l_s"], self.flows.items())
        write_sheet(Path(folder, "profile.csv"), Point._fields, self.profile)
        write_sheet(Path(folder, "pipes.csv"), Pipe._fields, self.pipes)
        write_sheet(Path(folder, "nozzles.csv"), Nozzle._fields, self.nozzles)
        if self.batteries:
            write_sheet(Path(folder, "batteries.csv"), Battery._fields, self.batteries)


def write_sheet(path, columns, rows):
    with open(path, "w") as file:
        file.write(",".join(columns) + "\n")
        csv.writer(file).writerows(rows)


def hillside(points, chance):
    """An uneven hillside of 2 km, with 10 intakes in its upper half."""
    profile, intakes = [], 0
    for i in range(points):
        distance = Decimal(200_000 * i // points) / 100
        height = 2300 - float(distance) / 9 + 6 * math.sin(float(distance) / 45)
        price = share = ""
        if i % (points // 20) == 0 and intakes < 10:
            price, share = chance.randrange(2000, 7000), 73 + 3 * intakes
            intakes += 1
        profile.append(Point(f"P{i}", distance, Decimal(f"{height:.2f}"), price, share))
    return profile


def pipe_catalog(mixed):
    """Five grades of PE in each size, and if it's `mixed`, a wider and rougher steel."""
    pipes = []
    for size in (40, 50, 63, 75, 90, 110, 125, 140, 160, 180):
        for rating, ratio in ((6, 26), (10, 17), (16, 11), (20, 9), (25, 7.4)):
            wall = size / ratio
            bore, price = size - 2 * wall, 4 + wall * (size - wall) / 50
            pipes.append(Pipe(size, f"PN{rating}", f"{bore:.1f}", rating, 0.03, f"{price:.2f}"))
        if mixed:
            bore, price = size * 0.9, 4 + size**2 / 550
            pipes.append(Pipe(size, "Steel", f"{bore:.1f}", 40, 0.15, f"{price:.2f}"))
    return pipes


def gauged_flows(chance):
    """A stream that swells as the snow melts in June."""
    flows = {}
    for offset in range(YEARS * 365):
        date = datetime.date(1985, 1, 1) + datetime.timedelta(offset)
        melt = 25 * math.exp(-(((date.timetuple().tm_yday - 170) / 45) ** 2))
        flows[str(date)] = Decimal(f"{(4 + melt) * chance.lognormvariate(0, 0.3):.3f}")
    return flows


def make(points=100, mixed=False, batteries=False, drinking=False):
    """The same arguments always give the same project. `large.py --help` says what they mean."""
    chance = random.Random(1)
    return Project(
        profile=hillside(points, chance),
        pipes=pipe_catalog(mixed),
        nozzles=[Nozzle(f"N{jet}", jet, 0.97, 300 + 10 * jet) for jet in range(4, 19)],
        batteries=BATTERIES if batteries else [],
        flows=gauged_flows(chance),
        demand=HOURLY_DEMAND if batteries else STEADY_DEMAND,
        drinking=Decimal("1.125" if drinking else 0),
    )
