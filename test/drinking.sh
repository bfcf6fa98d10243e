#!/bin/sh
# Checks a report against its input files as large.py does, with drinking water and batteries.
exec python3 "$(dirname "$0")/large.py" --points 20 --batteries --drinking
