"""Runs the large project of 100 points, 40 years and four batteries, but open all year."""
import dataclasses, datetime, hashlib, os, resource, signal, subprocess
from decimal import Decimal

import large_project

PROMISED_SECONDS = 180


def make(mixed=False, dry_year=False, times=1, daily=False):
    """`times` multiplies the demand, and with `daily` no two days of the year have the same."""
    summer = large_project.make(mixed=mixed, batteries=True)
    project = dataclasses.replace(
        summer, opens="01-01", closes="12-31",
        demand={"01-01": summer.demand[summer.opens]} | summer.demand,
    )

    demand, flows = project.demand, project.flows
    if daily:
        days = [f"{datetime.date(2001, 1, 1) + datetime.timedelta(i):%m-%d}" for i in range(365)]
        demand = {day: [watts + i for watts in project.hours_on(day)] for i, day in enumerate(days)}
    demand = {day: [watts * times for watts in hours] for day, hours in demand.items()}
    if dry_year:
        flows = flows | {date: Decimal("1.0") for date in flows if date.startswith("2003-")}
    return dataclasses.replace(project, demand=demand, flows=flows)


def run(folder):
    """The limit is on processor time, so that scripts which run beside this one don't count."""
    def limit():
        resource.setrlimit(resource.RLIMIT_CPU, (PROMISED_SECONDS, PROMISED_SECONDS))

    ended = subprocess.run([os.environ["PROGRAM"], folder], capture_output=True, preexec_fn=limit)
    assert -ended.returncode not in (signal.SIGKILL, signal.SIGXCPU), "it took over three minutes"
    return ended


def check(exit_code, digest):
    """The digest is of what a search prints that replays every candidate's days."""
    ended = run(".")
    printed = ended.stdout + ended.stderr
    assert ended.returncode == exit_code, printed.decode()
    assert hashlib.sha256(printed).hexdigest().startswith(digest), printed.decode()
