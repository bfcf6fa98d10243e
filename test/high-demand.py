#!/usr/bin/env python3
"""If no design supplies a day, there's never a score to beat.

all_year.py says how to renew high-demand.out.
"""
import all_year

all_year.check(all_year.make(times=30), exit_code=1, expected_name="high-demand.out")
