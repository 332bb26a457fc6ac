#!/usr/bin/env python3
"""Runs README.md's examples in order, in one shell, and compares what they print with what it shows."""
import json
import os
import pathlib
import re
import shutil
import subprocess
import sys

from service import ADMIN_TOKEN, running

README = (pathlib.Path(__file__).resolve().parent.parent / "README.md").read_text()

# The first block builds and starts the program, which `running` does here.
BLOCKS = re.findall(r"^```(\w+)\n(.*?)^```", README, re.MULTILINE | re.DOTALL)[1:]

STOP_AT_A_REFUSAL = 'set -eo pipefail; curl() { command curl --fail --no-progress-meter "$@"; }\n'


def values_in(text):
    """Reads any number of JSON values."""
    values = []
    while text := text.lstrip():
        value, end = json.JSONDecoder().raw_decode(text)
        values.append(value)
        text = text[end:]
    return values


if not (shutil.which("curl") and shutil.which("jq")):
    pathlib.Path(os.environ["SKIP_FILE"]).write_text("the examples need curl and jq")
    sys.exit(0)

with running() as service:
    # A zero byte ends each example's output.
    script = STOP_AT_A_REFUSAL + "".join(f"{text}printf '\\0'\n" for language, text in BLOCKS if language == "sh")
    settings = dict(os.environ, api=service.url, ADMIN_TOKEN=ADMIN_TOKEN)
    outputs = subprocess.check_output(["bash", "-c", script], env=settings, text=True).split("\0")

for language, text in BLOCKS:
    if language == "sh":
        printed = outputs.pop(0)
    else:
        assert values_in(printed) == values_in(text), (printed, text)
