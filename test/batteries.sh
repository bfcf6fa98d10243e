#!/bin/sh
# Checks a report against its input files as large.py does, with hourly demand and four batteries.
exec python3 "$(dirname "$0")/large.py" --batteries
