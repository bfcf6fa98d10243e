#!/usr/bin/env python3
"""A year with no water gives every design the same worst season, so that it can't dismiss any.

all_year.py says how to renew dry-year.out.
"""
import all_year

all_year.check(all_year.make(mixed=True, dry_year=True), exit_code=0, expected_name="dry-year.out")
