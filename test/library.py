#!/usr/bin/env python3
"""Another project can add this one as a package, and run README.md's library example."""
import pathlib
import subprocess

project = pathlib.Path(__file__).resolve().parent.parent
example = (project / "README.md").read_text().split("```stet\n")[1].split("```")[0]


def stet(*arguments):
    ran = subprocess.run(["stet", *arguments], capture_output=True, text=True, timeout=240)
    assert ran.returncode == 0, ran.stdout + ran.stderr
    return ran.stdout


stet("new", ".", "tool", "empty")
stet("add", project, "census/refperiods")
pathlib.Path("src/main.stet").write_text(example)
assert stet("run", "src/main.stet") == "Mia: uncertain, so ask about moved\n"
