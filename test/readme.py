#!/usr/bin/env python3
"""README.md's first example runs as shown."""
import os
import pathlib
import re
import subprocess

readme = (pathlib.Path(__file__).resolve().parent.parent / "README.md").read_text()
questionnaire, histories, command, report = re.findall(r"```\w+\n(.*?)```", readme, re.DOTALL)[:4]
pathlib.Path("questionnaire.json").write_text(questionnaire)
pathlib.Path("histories.json").write_text(histories)

program, *arguments = command.split()
assert program == "tmp/main"
ran = subprocess.run([os.environ["PROGRAM"], *arguments], capture_output=True, text=True, timeout=60)
assert (ran.returncode, ran.stdout, ran.stderr) == (0, report, ""), ran
