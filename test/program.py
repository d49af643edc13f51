"""Runs and times the built program for the scripts in this folder."""
import collections
import json
import os
import subprocess

# A definition's settings.
PLAIN = {}
IN_A_ROW = {"in_a_row": True}
WITH_GAPS = {"gaps_up_to": "30 days"}

# `seconds` is the processor time that it took.
Ran = collections.namedtuple("Ran", "report seconds")


def definition(counts, period, threshold, name="q"):
    return {"name": name, "counts": counts, "period": period, "threshold": threshold}


def run(definition, histories, kinds=None, census_date="2021-03-21", exit_code=0, timeout=60):
    """Unless they're given, the questionnaire's kinds are those that the definition counts."""
    kinds = kinds or definition["counts"]
    with open("questionnaire.json", "w") as file:
        json.dump({"census_date": census_date, "kinds": kinds, "definitions": [definition]}, file)

    start = os.times().children_user
    ran = subprocess.run(
        [os.environ["PROGRAM"], "questionnaire.json", "-"],
        input=json.dumps(histories), capture_output=True, text=True, timeout=timeout,
    )
    assert (ran.returncode, ran.stderr) == (exit_code, ""), ran.stderr
    return Ran(ran.stdout, os.times().children_user - start)
