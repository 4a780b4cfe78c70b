#!/usr/bin/env python3
"""The README's first example prints what the README says that it does."""
import pathlib
import re
import subprocess
import sys

from harness import PORT, Server

README = (pathlib.Path(__file__).resolve().parent.parent / "README.md").read_text()


def block(language):
    return re.search(f"```{language}\n(.*?)```", README, re.DOTALL)[1]


with Server(flags=["--data", "data"]):
    client = block("python").replace("7400", f"{PORT}")
    output = subprocess.check_output([sys.executable, "-c", client], text=True, timeout=60)
    assert output == block("text"), output
