#!/usr/bin/env python3
"""With days in a row or gaps, a history of 20 vague dates or a long period takes a few seconds."""
import itertools
import random

from program import IN_A_ROW, WITH_GAPS, definition, run

RUNS_AND_GAPS = [
    IN_A_ROW,
    WITH_GAPS,
    IN_A_ROW | {"gaps_up_to": "1 day"},
    IN_A_ROW | {"gaps_up_to": "366 days"},
]


def quick_report(period, threshold, settings, dates, spells):
    at_home = definition(["home"], period, threshold) | settings
    history = {"name": "h", "dates": dict(enumerate(dates)), "spells": spells}
    ran = run(at_home, [history])
    assert ran.seconds < 3, (ran.seconds, at_home, history)
    return ran.report


def spells_between(pairs, ending):
    return [{"kind": "home", "from": str(start), ending: str(end)} for start, end in pairs]


rng = random.Random(1)
every_pair = list(itertools.combinations(range(20), 2))
shapes = [
    [(event, event + 1) for event in range(0, 20, 2)],
    [(event, event + 1) for event in range(19)],
    [(event, event + 10) for event in range(10)],
    rng.sample(every_pair, 15),
    every_pair,
]
one_year = [["2016"]] * 20
ten_years = [[str(2011 + event // 2)] for event in range(20)]
for settings, dates, pairs, ending in itertools.product(
    RUNS_AND_GAPS, [one_year, ten_years], shapes, ["through", "until"]
):
    quick_report("past 10 years", "200 days", settings, dates, spells_between(pairs, ending))
    quick_report("past 10 years", "3400 days", settings, dates, spells_between(pairs, ending))

# Each year's job may be a single day, or run straight on into the next.
jobs = spells_between(shapes[0], "through")
report = quick_report("past 10 years", "most", IN_A_ROW, ten_years, jobs)
assert "q: uncertain (1 to 3,573 days in a row)" in report

for settings in RUNS_AND_GAPS:
    stay = spells_between([(0, 1)], "until")
    report = quick_report("past 120 years", "365 days", settings, [[], []], stay)
    assert "q: uncertain (0 to 43,830 days" in report and "if 1902-03-21 or earlier: no" in report
