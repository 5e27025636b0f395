#!/usr/bin/env python3
# Adds the package to an empty project, and proves programs there that must not panic. `stet add`
# leaves out proofs/found/, so each claim has to be proved without it. It takes several minutes.
import pathlib, shutil, subprocess, tempfile

package = pathlib.Path(__file__).resolve().parent.parent


def owners_program(call):
    protected = "(protected, _)" if call.endswith("percentages") else "protected"
    more = "import stats/suppress/with_totals\n" if call.startswith("with_totals") else ""
    return f"""must not panic

import stats/suppress {{ Rules }}
{more}
fn main() {{
  counts: List<List<Int>> = [[2, 41, 12], [18, 64, 9], [11, 29, 3]]
  {protected} = {call}(counts, Rules {{ threshold: 5, margin: 5 }}) catch _ {{ return }}
  Console.print("{{protected.table.total}}")
}}
"""


# This knows nothing of its counts or its rules, makes every call, and relies on what they claim.
general_program = """must not panic
must terminate

import stats/suppress { Cell, Rules }
import stats/suppress/with_totals

fn totals(counts: [List<Int>], rules: Rules, known: [with_totals.Total]) -> List<Int> {
  claim every total in result { total == counts.sum(row => row.sum()) }

  var found = List<Int>()
  found.push(suppress.protect(counts, rules).table.total) catch _ {}
  found.push(with_totals.protect(counts, rules, known).table.total) catch _ {}
  _ = suppress.protect_with_percentages(counts, rules) catch refusal { Log.line("{refusal}") }
  _ = with_totals.protect_with_percentages(counts, rules, known) catch refusal { Log.line("{refusal}") }
  found
}

fn main() {
  numbers = Env.args().filter_map(arg => arg.to_int())
  [threshold, margin, row, column, ..] = numbers else return
  rules = Rules { threshold, margin, mandatory: [Cell { row, column }], is_zero_sensitive: margin > 9 }
  for total in totals([copy numbers, numbers.reversed()], rules, [:row(row)]) { Console.print("{total}") }
}
"""

calls = [f"{module}.{name}" for module in ["suppress", "with_totals"] for name in ["protect", "protect_with_percentages"]]

with tempfile.TemporaryDirectory() as project:
    def stet(*args):
        done = subprocess.run(["stet", *args], cwd=project, stdout=subprocess.PIPE, stderr=subprocess.STDOUT, text=True)
        assert done.returncode == 0 and "warning" not in done.stdout, done.stdout
        return done.stdout

    def check(name, code, args, output):
        pathlib.Path(project, "src/main.stet").write_text(code)
        shutil.rmtree(pathlib.Path(project, "proofs"), ignore_errors=True)
        stet("prove", "--fresh")
        assert output in stet("run", "--", *args), name
        print(f"{name}: proved", flush=True)

    stet("new", ".", "tool", "empty")
    stet("add", str(package), "stats/suppress")
    for call in calls:
        check(call, owners_program(call), [], "189\n")
    check("any table", general_program, ["5", "4", "0", "0", "30", "40"], "158\n")
