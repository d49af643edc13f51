#!/usr/bin/env python3
"""Moving on stays quick when many dates have been asked about, and the rest can't matter."""
import json
import os
import subprocess

SETTINGS = [{}, {"in_a_row": True}, {"in_a_row": True, "gaps_up_to": "30 days"}]


def run(period, settings, histories):
    definition = {"name": "q", "counts": ["work"], "period": period, "threshold": "200 days"}
    census = {"census_date": "2021-03-21", "kinds": ["work"], "definitions": [definition | settings]}
    with open("questionnaire.json", "w") as file:
        json.dump(census, file)

    start = os.times().children_user
    ran = subprocess.run(
        [os.environ["PROGRAM"], "questionnaire.json", "-"],
        input=json.dumps(histories), capture_output=True, text=True, timeout=120,
    )
    assert (ran.returncode, ran.stderr) == (0, ""), ran.stderr
    seconds = os.times().children_user - start
    assert seconds < 10, (seconds, census, histories[0])
    return ran.stdout


def worker(name, jobs, idle, phrases, asked):
    """The jobs' dates come first, and then the idle ones, which are in no spell."""
    dates = {str(event): phrases for event in range(2 * jobs + idle)}
    spells = [{"kind": "work", "from": str(2 * job), "through": str(2 * job + 1)} for job in range(jobs)]
    return {"name": name, "dates": dates, "spells": spells, "already_asked": list(dates)[:asked]}


for settings in SETTINGS:
    for period, jobs, idle, phrases in [("past 10 years", 5, 10, ["2016"]), ("past 120 years", 1, 2, [])]:
        fresh = run(period, settings, [worker("w", jobs, idle, phrases, 0)])
        repeat = fresh.replace("Ask when", "Ask again when")
        assert run(period, settings, [worker("w", jobs, idle, phrases, 2 * jobs)]) == repeat

        last = 2 * jobs - 1
        assert f'Ask when "{last}" was' in run(period, settings, [worker("w", jobs, idle, phrases, last)])

assert 'Ask when "99" was' in run("last year", {}, [worker("w", 50, 0, ["2020"], 99)])

report = run("last year", {}, [worker(str(number), 1, 1, ["2020"], 2) for number in range(5_000)])
assert report.count('Ask again when "0" was') == 5_000
