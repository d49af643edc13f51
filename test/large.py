#!/usr/bin/env python3
"""Runs the built program on many histories, on long ones, and on the longest period."""
import random

from program import definition, run


def most_of(period):
    return definition(["home"], period, "most")


def mover(name, phrases):
    spell = {"kind": "home", "from": "moved", "ongoing": True}
    return {"name": name, "dates": {"moved": phrases}, "spells": [spell]}


def many_moves(count, first, last):
    dates = {str(move): ["2020"] for move in range(count + 1)}
    dates.update({"0": [first], str(count): [last]})
    spells = [{"kind": "home", "from": str(move), "until": str(move + 1)} for move in range(count)]
    return {"name": "restless", "dates": dates, "spells": spells}


def drawn_history(rng):
    """With so few phrases, one date's window often starts or ends where another's does."""
    phrases = ["1961 to 2020", "1961 to 2020", "1990-01-01", "1990 or later"]
    spells = []
    for events in ["abc", "abc", "def", "def"]:
        start, end = sorted(rng.sample(events, 2))
        spells.append({"kind": "home", "from": start, rng.choice(["through", "until"]): end})

    dates = {event: [rng.choice(phrases)] for event in "abcdef"}
    return {"name": "drawn", "dates": dates, "spells": spells}


last_year = most_of("last year")

ran = run(last_year, [mover(str(number), ["summer 2020"]) for number in range(50_000)])
assert ran.report.count("q: uncertain (123 to 214 days)") == 50_000

ran = run(last_year, [many_moves(200, "January 2020", "mid 2020 to late 2020")])
assert 'q: uncertain (91 to 365 days)\n      Ask when "200" was\n' in ran.report

ran = run(last_year, [many_moves(1000, "late 2020", "early 2020")], exit_code=1)
assert ran.report.count("a spell of home") == 1000 and ran.report.count('" was ') == 2

ran = run(most_of("0000-01-02 to census day"), [mover("undated", [])], census_date="9999-12-30")
assert "q: uncertain (0 to 3,652,423 days)" in ran.report

# Whatever a small history's shape, a long period mustn't make it slow. Each takes 0.1 s or less.
rng = random.Random(1)
for _ in range(300):
    run(most_of("1961 to 2020"), [drawn_history(rng)], timeout=4)

newest_first = many_moves(200, "January 2020", "mid 2020 to late 2020")
newest_first["spells"].reverse()
assert "q: uncertain (91 to 365 days)" in run(last_year, [newest_first], timeout=15).report

# However a history's spells are listed, it gets the same report in about the same time.
for history, exit_code in [
    (many_moves(600, "late 2020", "early 2020"), 1),
    (many_moves(80, "January 2020", "mid 2020 to late 2020"), 0),
]:
    usual = run(last_year, [history], exit_code=exit_code)
    for reorder in [list.reverse, rng.shuffle, rng.shuffle]:
        reorder(history["spells"])
        ran = run(last_year, [history], exit_code=exit_code)
        assert sorted(ran.report.splitlines()) == sorted(usual.report.splitlines())
        assert ran.seconds < 4 * usual.seconds + 0.5, (reorder.__name__, ran.seconds, usual.seconds)
