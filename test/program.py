"""How the scripts run the built program, and read what it prints."""
import os
import subprocess
from pathlib import Path

from plain import cut_off

PROGRAM = os.environ["PROGRAM"]


def run(*arguments, exit_code=0, max_seconds=None):
    """Returns what the program prints."""
    result = subprocess.run([PROGRAM, *arguments], capture_output=True, timeout=max_seconds)
    assert result.returncode == exit_code, (arguments, result.returncode, result.stderr)
    return result.stdout.decode()


def printed(expression, places, max_seconds=5):
    return run("--digits", str(places), "--", expression, max_seconds=max_seconds)


def check(expression, truth, places):
    assert printed(expression, places) == f"{cut_off(truth, places)}\n", (expression, places, truth)


def paper_answers(lines, *options):
    """Returns each line's digits, without its name or its exact fraction."""
    Path("paper.txt").write_text("\n".join(lines))
    output = run(*options, "--paper", "paper.txt", max_seconds=10)
    return [line.partition(" = ")[2].partition(", exactly")[0] for line in output.splitlines()]
