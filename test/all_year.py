"""Runs the large project of 100 points, 40 years and four batteries, but open all year.

dry-year.py and high-demand.py compare what the program prints with the .out file of the same name.
Those files come from a search that counts every candidate's days, so they also check the shortcut
in src/ceilings.stet. To renew them, when the answer is meant to change:

1. Comment out the call of `@dismisses` in src/scoring.stet, run `stet build`, and put it back.
2. Run `PROGRAM=tmp/main test/dry-year.py --renew`, and likewise high-demand.py. Each takes minutes.
3. Read the files' diff, and see that `stet test --scripts` passes.
"""
import argparse, dataclasses, datetime, difflib, os, resource, signal, subprocess, tempfile
from decimal import Decimal
from pathlib import Path

import large_project

PROMISED_SECONDS = 180


def make(mixed=False, dry_year=False, times=1, daily=False):
    """`times` multiplies the demand, and with `daily` no two days of the year have the same."""
    summer = large_project.make(mixed=mixed, batteries=True)
    project = dataclasses.replace(
        summer, opens="01-01", closes="12-31",
        demand={"01-01": summer.demand[summer.opens]} | summer.demand,
    )

    demand, flows = project.demand, project.flows
    if daily:
        days = [f"{datetime.date(2001, 1, 1) + datetime.timedelta(i):%m-%d}" for i in range(365)]
        demand = {day: [watts + i for watts in project.hours_on(day)] for i, day in enumerate(days)}
    demand = {day: [watts * times for watts in hours] for day, hours in demand.items()}
    if dry_year:
        flows = flows | {date: Decimal("1.0") for date in flows if date.startswith("2003-")}
    return dataclasses.replace(project, demand=demand, flows=flows)


def limit_time():
    """The limit is on processor time, so that scripts which run beside this one don't count."""
    resource.setrlimit(resource.RLIMIT_CPU, (PROMISED_SECONDS, PROMISED_SECONDS))


def run(project, is_timed=True):
    with tempfile.TemporaryDirectory() as folder:
        project.write(folder)
        command, limit = [os.environ["PROGRAM"], folder], limit_time if is_timed else None
        ended = subprocess.run(command, capture_output=True, preexec_fn=limit)
    assert -ended.returncode not in (signal.SIGKILL, signal.SIGXCPU), "it took over three minutes"
    return ended


def check(project, exit_code, expected_name):
    """The expected file has the standard output, and then the standard error."""
    parser = argparse.ArgumentParser(
        description=__doc__, formatter_class=argparse.RawDescriptionHelpFormatter
    )
    parser.add_argument("--renew", action="store_true", help=f"write {expected_name} anew")
    renews = parser.parse_args().renew

    ended = run(project, is_timed=not renews)
    printed = (ended.stdout + ended.stderr).decode()
    assert ended.returncode == exit_code, printed

    path = Path(__file__).with_name(expected_name)
    if renews:
        path.write_bytes(printed.encode())
    expected = path.read_bytes().decode()
    assert printed == expected, "\n" + "".join(difflib.unified_diff(
        expected.splitlines(keepends=True), printed.splitlines(keepends=True), path.name, "printed"
    ))
