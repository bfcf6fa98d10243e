#!/bin/sh
# Checks a report against its input files as large.py does, with two materials in each size.
exec python3 "$(dirname "$0")/large.py" --points 20 --mixed
