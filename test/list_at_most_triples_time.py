#!/usr/bin/env python3
"""With any list, a life history takes at most three times as long as with none, or a second."""
import random

from program import IN_A_ROW, PLAIN, WITH_GAPS, definition, run

KINDS = ["abroad", "work"]


def reports(question, history, lists):
    """Returns the report with each list, and checks its time. A yes or a no has none to check."""
    fresh = run(question, [history], KINDS)
    if "uncertain" not in fresh.report:
        return []

    found = []
    for asked in lists:
        ran = run(question, [history | {"already_asked": asked}], KINDS)
        limit = max(3 * fresh.seconds, 1)
        assert ran.seconds <= limit, (ran.seconds, fresh.seconds, question, history, asked)
        found.append(ran.report)

    return found


def ever(name, kinds, threshold):
    return definition(kinds, "past 120 years", threshold, name)


def traveler(name, stays, jobs):
    """Each stay and each job is a pair: what was said of its start, and of its end."""
    dates, spells = {}, []
    for kind, start, ending, end, pairs in [
        ("abroad", "left", "until", "back", stays), ("work", "hired", "through", "quit", jobs),
    ]:
        for number, pair in enumerate(pairs, 1):
            dates[f"{start} {number}"], dates[f"{end} {number}"] = pair
            spells.append({"kind": kind, "from": f"{start} {number}", ending: f"{end} {number}"})

    return {"name": name, "dates": dates, "spells": spells}


def events_of(history, kinds):
    spells = [spell for spell in history["spells"] if spell["kind"] in kinds]
    return [spell[end] for spell in spells for end in ["from", "until", "through"] if end in spell]


def born_in(year, history):
    """Adds the birth, and says that the stays came in turn after it, and so did the jobs."""
    order = [["born"] + events_of(history, [kind]) for kind in ["abroad", "work"]]
    return history | {"dates": {"born": [str(year)]} | history["dates"], "order": order}


def ending_of(report):
    return report.split("  Answers\n")[1].splitlines()


career = [([str(year)], [str(year + 3)]) for year in range(1974, 2019, 4)]

ana = traveler("Ana", [([], []), ([], []), (["before 2004"], [])], career[:10])
asked = ["back 3", "back 1", "back 2", "left 1", "left 2", "left 3"]
[report] = reports(ever("ever abroad", ["abroad"], "any"), ana, [asked])
assert ending_of(report) == [
    "    ever abroad: uncertain (0 to 43,830 days)",
    '      Ask again when "back 3" was',
    "        if 2003-12-31 or earlier: uncertain",
    "        if 2004-01-01 or later: yes",
]

bo = born_in(1955, traveler("Bo", [([], []), ([], []), (["1990"], [])], career))
[report] = reports(ever("long abroad", ["abroad"], "3000 days"), bo, [bo["order"][0]])
assert ending_of(report) == [
    "    long abroad: uncertain (0 to 24,187 days)",
    '      Ask again when "back 3" was',
    "        if 1990-01-01 to 1999-03-18: uncertain",
    "        if 1999-03-19 or later: yes",
]


def drawn_life(rng):
    """It has up to 37 dates. A job's are known to the year, and a stay's may not be known at all."""
    def spells(count, vagueness):
        years = sorted(rng.randrange(1970, 2021) for _ in range(2 * count))
        said = [rng.choice([[str(year)], [], [f"{year} or earlier"]][:vagueness]) for year in years]
        return list(zip(said[::2], said[1::2]))

    history = traveler("drawn", spells(rng.randint(1, 3), 3), spells(rng.randint(5, 15), 1))
    return born_in(1955, history) if rng.random() < 0.7 else history


def drawn_reports(rng, kinds, settings):
    history = drawn_life(rng)
    threshold = rng.choice(["any", "365 days", "3000 days", "10000 days"])
    jobs, counted = events_of(history, ["work"]), events_of(history, kinds)
    return reports(ever("q", kinds, threshold) | settings, history, [
        [event for event in history["dates"] if event not in jobs],
        [event for event in history["dates"] if event in counted or rng.random() < 0.5],
    ])


rng = random.Random(1)
for settings in [PLAIN, IN_A_ROW, WITH_GAPS, IN_A_ROW | WITH_GAPS]:
    for kinds in [["abroad"], ["work"], ["abroad", "work"]] * 2:
        while not drawn_reports(rng, kinds, settings):
            pass

# Seventeen jobs are counted, and so have to be searched, but none is long enough to matter.
short_jobs = [([str(year)], [str(year + 1)]) for year in range(1970, 2021, 3)]
history = traveler("restless", [(["1950"], ["1960"])], short_jobs)
for settings in [IN_A_ROW, IN_A_ROW | WITH_GAPS]:
    question = ever("q", ["abroad", "work"], "3650 days") | settings
    [report] = reports(question, history, [["left 1", "back 1"]])
    assert "Ask again when" in report
