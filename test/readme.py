#!/usr/bin/env python3
"""Runs README.md's examples with the built program, and checks that they print what's shown."""
import os, pathlib, re, shutil, subprocess

project = pathlib.Path(__file__).resolve().parent.parent
shutil.copytree(project / "examples", "examples")

# The built program stands in for the release, which is the one example that isn't run.
os.mkdir("out")
os.symlink(os.environ["PROGRAM"], "out/tankchart")

blocks = re.findall(r"```console\n(.*?)```", (project / "README.md").read_text(), re.DOTALL)
assert blocks, "README.md has no examples"
for example in re.split(r"(?m)^\$ ", "".join(blocks))[1:]:
    command, *shown = example.splitlines()
    if command.startswith("stet release"):
        continue
    printed = subprocess.run(command.split(), check=True, capture_output=True, text=True).stdout
    pattern = "".join(r"(?:.*\n)*" if line == "..." else re.escape(line + "\n") for line in shown)
    assert re.fullmatch(pattern, printed), f"{command} printed:\n{printed}"
