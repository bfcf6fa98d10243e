#!/usr/bin/env python3
"""A year with no water gives every design the same worst season, so that it can't dismiss any."""
import all_year

all_year.make(mixed=True, dry_year=True).write(".")
all_year.check(0, "252aedbf7b9aa75b")
