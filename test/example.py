#!/usr/bin/env python3
# Runs README.md's example against its stand-in service, and expects each report that it shows.
import pathlib
import re
import shutil
import subprocess
import sys
import textwrap

from harness import PORT, output_of, read_log, wait_until, worker

project = pathlib.Path(__file__).resolve().parent.parent
readme = (project / "README.md").read_text()

# Each of these commands is followed by a sentence, and then by its output.
reports = re.findall(
    r"^    tmp/main ((?:gaps|series)) --stations example/stations.csv --data data((?:.*\\\n)*.*)\n\n(?:\S.*\n)+\n((?:    .*\n)+)",
    readme,
    re.MULTILINE,
)
assert [name for name, _, _ in reports] == ["gaps", "series"], reports

shutil.copy(project / "example/stations.csv", ".")
service = subprocess.Popen([sys.executable, project / "example/service.py", str(PORT)])
try:
    with worker():
        wait_until(lambda: "avon-bath 2027-01-01: 4 filled" in read_log(), 50)
        for name, options, shown in reports:
            words = name + options.replace("\\", "")
            wait_until(lambda: output_of(words) == textwrap.dedent(shown), 10)
finally:
    service.kill()
    service.wait()
