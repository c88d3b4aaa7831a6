#!/usr/bin/env python3
"""Runs each example in README.md that shows its output, in a project made as README.md says."""
import re
import subprocess
import sys
import tempfile
import textwrap
from pathlib import Path

package = Path.cwd()
examples = re.findall(r"```stet\n([^`]*)```\n```\n([^`]*)```", Path("README.md").read_text())
if not examples:
    sys.exit("README.md has no example with its output")


def stet(folder, *arguments):
    done = subprocess.run(["stet", *arguments], cwd=folder, capture_output=True, text=True)
    if done.returncode != 0:
        sys.exit(done.stdout + done.stderr)
    return done.stdout


with tempfile.TemporaryDirectory() as folder:
    project = Path(folder, "ages")
    stet(folder, "new", "ages", "tool", "empty")
    stet(project, "add", package, "local/bins")
    for code, shown in examples:
        # The first is a whole program, and the others are the body of a main.
        if "fn main()" not in code:
            code = f"import local/bins\n\nfn main() {{\n{textwrap.indent(code, '  ')}}}\n"
        (project / "src/main.stet").write_text(code)
        printed = stet(project, "run")
        if printed != shown:
            sys.exit(f"This example:\n{code}\nprinted:\n{printed}\nand not:\n{shown}")
