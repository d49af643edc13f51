#!/usr/bin/env python3
"""With days in a row or gaps, a history of 20 vague dates or a long period takes a few seconds."""
import itertools
import json
import os
import random
import subprocess

SETTINGS = [
    {"in_a_row": True},
    {"gaps_up_to": "30 days"},
    {"in_a_row": True, "gaps_up_to": "1 day"},
    {"in_a_row": True, "gaps_up_to": "366 days"},
]


def run(period, threshold, settings, dates, spells):
    definition = {"name": "q", "counts": ["home"], "period": period, "threshold": threshold}
    census = {"census_date": "2021-03-21", "kinds": ["home"], "definitions": [definition | settings]}
    with open("questionnaire.json", "w") as file:
        json.dump(census, file)

    history = {"name": "h", "dates": dict(enumerate(dates)), "spells": spells}
    start = os.times().children_user
    ran = subprocess.run(
        [os.environ["PROGRAM"], "questionnaire.json", "-"],
        input=json.dumps([history]), capture_output=True, text=True, timeout=60,
    )
    assert (ran.returncode, ran.stderr) == (0, ""), ran.stderr
    seconds = os.times().children_user - start
    assert seconds < 3, (seconds, census, history)
    return ran.stdout


def spells_between(pairs, ending):
    return [{"kind": "home", "from": str(start), ending: str(end)} for start, end in pairs]


rng = random.Random(1)
every_pair = list(itertools.combinations(range(20), 2))
shapes = [
    [(event, event + 1) for event in range(0, 20, 2)],
    [(event, event + 1) for event in range(19)],
    [(event, event + 10) for event in range(10)],
    rng.sample(every_pair, 15),
    every_pair,
]
one_year = [["2016"]] * 20
ten_years = [[str(2011 + event // 2)] for event in range(20)]
for settings, dates, pairs, ending in itertools.product(
    SETTINGS, [one_year, ten_years], shapes, ["through", "until"]
):
    run("past 10 years", "200 days", settings, dates, spells_between(pairs, ending))
    run("past 10 years", "3400 days", settings, dates, spells_between(pairs, ending))

# Each year's job may be a single day, or run straight on into the next.
report = run("past 10 years", "most", SETTINGS[0], ten_years, spells_between(shapes[0], "through"))
assert "q: uncertain (1 to 3,573 days in a row)" in report

for settings in SETTINGS:
    report = run("past 120 years", "365 days", settings, [[], []], spells_between([(0, 1)], "until"))
    assert "q: uncertain (0 to 43,830 days" in report and "if 1902-03-21 or earlier: no" in report
