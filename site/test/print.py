#!/usr/bin/env python3
# Prints the built page to a PDF, as the browser's own Print does, and checks that the sheet is
# there in full ink. A page test can't, since it looks only once any animation is over.
import functools
import http.server
import os
import pathlib
import re
import shutil
import subprocess
import sys
import tempfile
import threading

chromium = shutil.which("chromium") or shutil.which("google-chrome")
if chromium is None:
    pathlib.Path(os.environ["SKIP_FILE"]).write_text("Chromium isn't on the PATH.")
    sys.exit()

site = functools.partial(http.server.SimpleHTTPRequestHandler, directory=os.environ["SITE"])
server = http.server.ThreadingHTTPServer(("127.0.0.1", 0), site)
threading.Thread(target=server.serve_forever, daemon=True).start()

with tempfile.TemporaryDirectory(ignore_cleanup_errors=True) as folder:
    printout = pathlib.Path(folder, "sheet.pdf")
    flags = ["--headless", "--log-level=3", f"--user-data-dir={folder}", f"--print-to-pdf={printout}"]

    # Chromium's sandbox can't run as root.
    if os.geteuid() == 0:
        flags.append("--no-sandbox")

    address = f"http://127.0.0.1:{server.server_port}/"
    subprocess.run([chromium, *flags, address], check=True, timeout=120)
    pdf = printout.read_bytes()

rows = len(re.findall(rb"/S /TR\b", pdf))
assert rows == 8, f"expected a heading and the plow truck's 7 lamps, but {rows} rows were printed"

opacities = sorted({float(found) for found in re.findall(rb"/(?:ca|CA) ([\d.]+)", pdf)})
assert opacities == [1.0], f"some of the sheet is faded, with opacities of {opacities}"
