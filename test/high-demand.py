#!/usr/bin/env python3
"""If no design supplies a day, there's never a score to beat."""
import all_year

all_year.make(times=30).write(".")
all_year.check(1, "5aab4ef7aafecfe2")
