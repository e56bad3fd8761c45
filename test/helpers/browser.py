"""Shows and prints pages in Chromium, with the fonts that are installed."""
import json
import os
import re
import shutil
import subprocess
import sys
from pathlib import Path
from urllib.parse import unquote

A4 = (595, 842)  # in points


def skip_without_chromium():
    if not shutil.which("chromium"):
        Path(os.environ["SKIP_FILE"]).write_text("Chromium isn't installed")
        sys.exit()


def chromium(*args):
    options = ["--headless", "--no-sandbox", "--disable-background-networking", "--user-data-dir=profile"]
    return subprocess.run(["chromium", *options, *args], check=True, capture_output=True, timeout=300).stdout.decode()


def page_of(*svg_paths):
    """Returns an HTML page that has these pictures."""
    pictures = "".join(Path(path).read_text(encoding="utf-8") for path in svg_paths)
    return f"<meta charset='utf-8'><body>{pictures}</body>"


def show(page, addition, *args):
    Path("shown.html").write_text(page.replace("</body>", addition + "</body>"), encoding="utf-8")
    return chromium(*args, "shown.html")


def measure(page, script):
    """Runs JavaScript in an HTML page, and returns what it returns. `box(shape)` says where a shape is."""
    addition = f"""<script>
    const box = shape => shape.getBoundingClientRect();
    document.body.textContent = encodeURIComponent(JSON.stringify((() => {{ {script} }})()));
    </script>"""
    [measured] = re.findall(r"<body>([^<\s]*)", show(page, addition, "--dump-dom"))
    return json.loads(unquote(measured))


def screenshot(page, addition=""):
    """Returns a picture of the top of an HTML page, with `addition` at the end of its body."""
    show(page, addition, "--screenshot=shown.png", "--window-size=900,400")
    return Path("shown.png").read_bytes()


def printed_sizes(path):
    """Prints a file, and returns the width and height of each page."""
    chromium("--print-to-pdf=printed.pdf", path)
    sizes = re.findall(rb"/MediaBox \[0 0 ([\d.]+) ([\d.]+)\]", Path("printed.pdf").read_bytes())
    return [(round(float(width)), round(float(height))) for width, height in sizes]
