#!/usr/bin/env python3
"""A report that can't be written mustn't pass for a finished one."""
import os
import subprocess

with open("questionnaire.json", "w") as file:
    file.write('{"census_date": "2021-03-21", "kinds": [], "definitions": []}')

with open("/dev/full", "w") as full_disk:
    ran = subprocess.run(
        [os.environ["PROGRAM"], "questionnaire.json", "-"],
        input='[{"name": "Ana", "spells": []}]', stdout=full_disk, stderr=subprocess.PIPE,
        text=True, timeout=60,
    )

assert ran.returncode == 3 and ran.stderr.startswith("refperiods: output was lost: "), ran
