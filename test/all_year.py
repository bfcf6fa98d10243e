"""Runs large.py's project of 100 points, 40 years and four batteries, but open all year."""
import datetime, hashlib, json, os, re, resource, signal, subprocess, sys
from pathlib import Path

PROMISED_SECONDS = 180


def write(folder, mixed=False, dry_year=False, times=1, daily=False):
    """`times` multiplies the demand, and with `daily` no two days of the year have the same."""
    large = Path(__file__).resolve().with_name("large.py")
    options = ["100", "batteries", "files"] + ["mixed"] * mixed
    subprocess.run([sys.executable, large, *options], cwd=folder, check=True)

    settings, flows = Path(folder, "hut.json"), Path(folder, "flows.csv")
    hut = json.loads(settings.read_text()) | {"opens": "01-01", "closes": "12-31"}
    loads = {period["from"]: period["hourly_watts"] for period in hut["demand"]}
    loads = {"01-01": loads["06-01"]} | loads
    if daily:
        days = [f"{datetime.date(2001, 1, 1) + datetime.timedelta(i):%m-%d}" for i in range(365)]
        loads = {
            day: [watts + i for watts in loads[max(begins for begins in loads if begins <= day)]]
            for i, day in enumerate(days)
        }
    hut["demand"] = [
        {"from": day, "hourly_watts": [watts * times for watts in hours]}
        for day, hours in loads.items()
    ]
    settings.write_text(json.dumps(hut))
    if dry_year:
        flows.write_text(re.sub(r"^(2003-..-..),.*", r"\1,1.0", flows.read_text(), flags=re.M))


def run(folder):
    """The limit is on processor time, so that scripts which run beside this one don't count."""
    def limit():
        resource.setrlimit(resource.RLIMIT_CPU, (PROMISED_SECONDS, PROMISED_SECONDS))

    ended = subprocess.run([os.environ["PROGRAM"], folder], capture_output=True, preexec_fn=limit)
    assert -ended.returncode not in (signal.SIGKILL, signal.SIGXCPU), "it took over three minutes"
    return ended


def check(exit_code, digest):
    """The digest is of what a search prints that replays every candidate's days."""
    ended = run(".")
    printed = ended.stdout + ended.stderr
    assert ended.returncode == exit_code, printed.decode()
    assert hashlib.sha256(printed).hexdigest().startswith(digest), printed.decode()
