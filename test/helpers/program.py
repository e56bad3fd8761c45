"""Runs the built program, $PROGRAM, in the script's own empty folder."""
import csv
import os
import subprocess
from pathlib import Path


def run(*args):
    """Returns what the program prints. It has to exit with 0."""
    command = [os.environ["PROGRAM"], *map(str, args)]
    return subprocess.run(command, check=True, stdout=subprocess.PIPE).stdout.decode()


def mark(rows, encoding="utf-8"):
    """Marks rows of a name, a sheet and three answers. Returns what's printed, and out/marks.html."""
    with open("answers.csv", "w", encoding=encoding, newline="") as file:
        csv.writer(file).writerows(rows)
    printed = run("out", "--mark", "answers.csv")
    return printed, Path("out/marks.html").read_text(encoding="utf-8")
