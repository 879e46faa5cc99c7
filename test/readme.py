#!/usr/bin/env python3
"""Checks that each command after a $ in README.md prints just what is shown below it."""
import os
import pathlib
import re
import subprocess
import textwrap

project = pathlib.Path(__file__).resolve().parent.parent
programs = {"cat": "cat", "tmp/main": os.path.abspath(os.environ["PROGRAM"])}
readme = (project / "README.md").read_text(encoding="utf-8")

commands_run = set()
for command, shown in re.findall(r"^    \$ (.*)\n((?:    .*\n|\n)*)", readme, re.MULTILINE):
    name, *arguments = command.split()
    result = subprocess.run([programs[name], *arguments], cwd=project, stdout=subprocess.PIPE, text=True)
    assert result.stdout == textwrap.dedent(shown).rstrip("\n") + "\n", f"{command} prints:\n{result.stdout}"
    assert result.returncode == (1 if "For review" in shown else 0), command
    commands_run.add(arguments[0])

assert {"bill", "invoice"} <= commands_run
