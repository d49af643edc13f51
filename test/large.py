#!/usr/bin/env python3
"""Runs the built program on many histories, on long ones, and on the longest period."""
import json
import os
import random
import subprocess


def run(period, histories, exit_code=0, seconds=60, census_date="2021-03-21"):
    definition = {"name": "q", "counts": ["home"], "period": period, "threshold": "most"}
    with open("questionnaire.json", "w") as file:
        json.dump({"census_date": census_date, "kinds": ["home"], "definitions": [definition]}, file)

    ran = subprocess.run(
        [os.environ["PROGRAM"], "questionnaire.json", "-"],
        input=json.dumps(histories), capture_output=True, text=True, timeout=seconds,
    )
    assert (ran.returncode, ran.stderr) == (exit_code, ""), ran.stderr
    return ran.stdout


def mover(name, phrases):
    spell = {"kind": "home", "from": "moved", "ongoing": True}
    return {"name": name, "dates": {"moved": phrases}, "spells": [spell]}


def many_moves(count, first, last):
    dates = {str(move): ["2020"] for move in range(count + 1)}
    dates.update({"0": [first], str(count): [last]})
    spells = [{"kind": "home", "from": str(move), "until": str(move + 1)} for move in range(count)]
    return {"name": "restless", "dates": dates, "spells": spells}


def drawn_history(rng):
    """With so few phrases, one date's window often starts or ends where another's does."""
    phrases = ["1961 to 2020", "1961 to 2020", "1990-01-01", "1990 or later"]
    spells = []
    for events in ["abc", "abc", "def", "def"]:
        start, end = sorted(rng.sample(events, 2))
        spells.append({"kind": "home", "from": start, rng.choice(["through", "until"]): end})

    dates = {event: [rng.choice(phrases)] for event in "abcdef"}
    return {"name": "drawn", "dates": dates, "spells": spells}


report = run("last year", [mover(str(number), ["summer 2020"]) for number in range(50_000)])
assert report.count("q: uncertain (123 to 214 days)") == 50_000

report = run("last year", [many_moves(200, "January 2020", "mid 2020 to late 2020")])
assert 'q: uncertain (91 to 365 days)\n      Ask when "200" was\n' in report

report = run("last year", [many_moves(1000, "late 2020", "early 2020")], exit_code=1)
assert report.count("a spell of home") == 1000 and report.count('" was ') == 2

report = run("0000-01-02 to census day", [mover("undated", [])], census_date="9999-12-30")
assert "q: uncertain (0 to 3,652,423 days)" in report

# Whatever a small history's shape, a long period mustn't make it slow. Each takes 0.1 s or less.
rng = random.Random(1)
for _ in range(300):
    run("1961 to 2020", [drawn_history(rng)], seconds=4)

newest_first = many_moves(200, "January 2020", "mid 2020 to late 2020")
newest_first["spells"].reverse()
assert "q: uncertain (91 to 365 days)" in run("last year", [newest_first], seconds=15)


def timed(history, exit_code):
    """Returns the report's lines in no particular order, and the processor time that it took."""
    start = os.times().children_user
    lines = sorted(run("last year", [history], exit_code).splitlines())
    return lines, os.times().children_user - start


# However a history's spells are listed, it gets the same report in about the same time.
for history, exit_code in [
    (many_moves(600, "late 2020", "early 2020"), 1),
    (many_moves(80, "January 2020", "mid 2020 to late 2020"), 0),
]:
    expected, usual_seconds = timed(history, exit_code)
    for reorder in [list.reverse, rng.shuffle, rng.shuffle]:
        reorder(history["spells"])
        lines, seconds = timed(history, exit_code)
        assert lines == expected
        assert seconds < 4 * usual_seconds + 0.5, (reorder.__name__, seconds, usual_seconds)
