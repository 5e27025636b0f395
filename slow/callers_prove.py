#!/usr/bin/env python3
# Adds the package to an empty project, and proves programs there that must not panic. `stet add`
# leaves out proofs/found/, so each claim has to be proved without it. It takes several minutes.
import pathlib, shutil, subprocess, tempfile

package = pathlib.Path(__file__).resolve().parent.parent


def owners_program(call):
    protected = "(protected, _)" if call.endswith("percentages") else "protected"
    more = "import stats/suppress/with_totals\n" if call.startswith("with_totals") else ""
    return f"""must not panic

import stats/suppress {{ Rules }}
{more}
fn main() {{
  counts: List<List<Int>> = [[2, 41, 12], [18, 64, 9], [11, 29, 3]]
  {protected} = {call}(counts, Rules {{ threshold: 5, margin: 5 }}) catch _ {{ return }}
  Console.print("{{protected.table.total}}")
}}
"""


calls = [f"{module}.{name}" for module in ["suppress", "with_totals"] for name in ["protect", "protect_with_percentages"]]

with tempfile.TemporaryDirectory() as project:
    def stet(*args):
        done = subprocess.run(["stet", *args], cwd=project, stdout=subprocess.PIPE, stderr=subprocess.STDOUT, text=True)
        assert done.returncode == 0 and "warning" not in done.stdout, done.stdout
        return done.stdout

    def check(name, code):
        pathlib.Path(project, "src/main.stet").write_text(code)
        shutil.rmtree(pathlib.Path(project, "proofs"), ignore_errors=True)
        stet("prove", "--fresh")
        assert "189\n" in stet("run"), name
        print(f"{name}: proved", flush=True)

    stet("new", ".", "tool", "empty")
    stet("add", str(package), "stats/suppress")
    for call in calls:
        check(call, owners_program(call))
