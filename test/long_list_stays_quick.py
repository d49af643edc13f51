#!/usr/bin/env python3
"""A run takes under 10 s when many dates have been asked about, and the rest can't matter."""
from program import IN_A_ROW, PLAIN, WITH_GAPS, definition, run


def quick_report(period, settings, histories):
    worked = definition(["work"], period, "200 days") | settings
    ran = run(worked, histories, timeout=120)
    assert ran.seconds < 10, (ran.seconds, worked, histories[0])
    return ran.report


def worker(name, jobs, idle, phrases, asked):
    """The jobs' dates come first, and then the idle ones, which are in no spell."""
    dates = {str(event): phrases for event in range(2 * jobs + idle)}
    spells = [{"kind": "work", "from": str(2 * job), "through": str(2 * job + 1)} for job in range(jobs)]
    return {"name": name, "dates": dates, "spells": spells, "already_asked": list(dates)[:asked]}


for settings in [PLAIN, IN_A_ROW, IN_A_ROW | WITH_GAPS]:
    for period, jobs, idle, phrases in [("past 10 years", 5, 10, ["2016"]), ("past 120 years", 1, 2, [])]:
        fresh = quick_report(period, settings, [worker("w", jobs, idle, phrases, 0)])
        repeat = fresh.replace("Ask when", "Ask again when")
        assert quick_report(period, settings, [worker("w", jobs, idle, phrases, 2 * jobs)]) == repeat

        last = 2 * jobs - 1
        report = quick_report(period, settings, [worker("w", jobs, idle, phrases, last)])
        assert f'Ask when "{last}" was' in report

assert 'Ask when "99" was' in quick_report("last year", PLAIN, [worker("w", 50, 0, ["2020"], 99)])

crowd = [worker(str(number), 1, 1, ["2020"], 2) for number in range(5_000)]
assert quick_report("last year", PLAIN, crowd).count('Ask again when "0" was') == 5_000
