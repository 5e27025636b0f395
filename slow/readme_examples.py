#!/usr/bin/env python3
# Adds the package to an empty project, and runs README.md's examples there as a user would. Some
# faults, such as an import from the project's root, only show once it's added. It takes two minutes.
import pathlib, re, subprocess, tempfile

package = pathlib.Path(__file__).resolve().parent.parent
examples = re.findall(r"```stet\n(.*?)```\n```text\n(.*?)```", (package / "README.md").read_text(), re.S)
assert examples

with tempfile.TemporaryDirectory() as project:
    def stet(*args):
        return subprocess.run(["stet", *args], cwd=project, check=True, stdout=subprocess.PIPE, text=True).stdout

    stet("new", ".", "tool", "empty")
    stet("add", str(package), "stats/suppress")
    for code, output in examples:
        pathlib.Path(project, "src/example.stet").write_text(code)
        assert stet("run", "src/example.stet") == output, code

print(f"{len(examples)} examples print what README.md shows")
