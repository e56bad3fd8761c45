#!/usr/bin/env python3
"""Shows marks.html in Chromium, and checks that the accents in pupils' names are whole."""
import os
import shutil
import subprocess
import sys
from pathlib import Path

if not shutil.which("chromium"):
    with open(os.environ["SKIP_FILE"], "w") as reason:
        reason.write("Chromium isn't installed")
    sys.exit()


def marks(name):
    Path("answers.csv").write_text(f"{name},mixed-7,S1,,\n", encoding="utf-8")
    subprocess.run([os.environ["PROGRAM"], ".", "--mark", "answers.csv"], check=True, stdout=subprocess.DEVNULL)
    return Path("marks.html").read_text(encoding="utf-8")


def chromium(page, addition, *args):
    Path("shown.html").write_text(page.replace("</body>", addition + "</body>"), encoding="utf-8")
    options = ["--headless", "--no-sandbox", "--disable-background-networking", "--user-data-dir=profile"]
    return subprocess.run(["chromium", *options, *args, "shown.html"], check=True, capture_output=True, timeout=300).stdout


def picture(page, addition=""):
    chromium(page, addition, "--screenshot=shown.png", "--window-size=900,400")
    return Path("shown.png").read_bytes()


# The page looks the same if nothing is allowed to clip it.
page = marks("Ẩn NGUYỄN Ổ Ể Ậ")
assert picture(page) == picture(page, "<style>section, section * { overflow: visible !important }</style>"), "it's clipped"
