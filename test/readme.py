#!/usr/bin/env python3
# Runs the README's examples in another project, which gives the package its one grant and no other.
import os, pathlib, re, subprocess, tempfile

package = os.getcwd()
examples = re.findall(r"```stet\n(.*?)```", pathlib.Path("README.md").read_text(), re.S)
outputs = [
    ["0: 1", "1: 2", "2: 2 contributors"],
    ["day 0: 105", "day 1: 95", "day 2: 85"],
    ["0: [5, 6, 0, 0]", "4: [0, 0, 0, 0]", "8: [0, 0, 7, 8]", "12: [9, 0, 0, 0]"],
    ["before 4: [0, 0, 0, 0]", "before 8: [0, 0, 0, 0]", "before 12: [0, 0, 7, 8]"],
]
assert len(examples) == len(outputs)

with tempfile.TemporaryDirectory() as folder:
    def stet(*arguments):
        done = subprocess.run(["stet", *arguments], cwd=folder, capture_output=True, text=True)
        assert done.returncode == 0, done.stdout + done.stderr
        return done.stdout

    stet("new", ".", "tool", "empty")
    stet("add", package, "local/overlap")
    with open(os.path.join(folder, "package.stet"), "a") as entries:
        entries.write("  may use Random.bytes\n")

    for example, expected in zip(examples, outputs):
        pathlib.Path(folder, "src/main.stet").write_text(example)
        printed = stet("run", "src/main.stet").splitlines()
        assert printed == expected, printed
