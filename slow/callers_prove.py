#!/usr/bin/env python3
# Proves programs that call the package, in both of the ways that README.md gives for relying on
# "never panics". Neither project has this one's proofs/found/, so each claim has to be proved
# without it. It takes several minutes.
import pathlib, shutil, subprocess, tempfile

package = pathlib.Path(__file__).resolve().parent.parent
calls = [f"{module}.{name}" for module in ["suppress", "with_totals"] for name in ["protect", "protect_with_percentages"]]


def one_call_program(call, name, top, claim=""):
    protected = "(protected, _)" if call.endswith("percentages") else "protected"
    more = f"import {name}/with_totals\n" if call.startswith("with_totals") else ""
    return f"""{top}

import {name} {{ Rules }}
{more}
fn main() {{{claim}
  counts: List<List<Int>> = [[2, 41, 12], [18, 64, 9], [11, 29, 3]]
  {protected} = {call}(counts, Rules {{ threshold: 5, margin: 5 }}) catch _ {{ return }}
  Console.print("{{protected.table.total}}")
}}
"""


# This knows nothing of its counts or its rules, makes every call, and relies on what they claim.
def general_program(name, top, claim=""):
    return f"""{top}

import {name} {{ Cell, Rules }}
import {name}/with_totals

fn totals(counts: [List<Int>], rules: Rules, known: [with_totals.Total]) -> List<Int> {{{claim}
  claim every total in result {{ total == counts.sum(row => row.sum()) }}

  var found = List<Int>()
  found.push(suppress.protect(counts, rules).table.total) catch _ {{}}
  found.push(with_totals.protect(counts, rules, known).table.total) catch _ {{}}
  _ = suppress.protect_with_percentages(counts, rules) catch refusal {{ Log.line("{{refusal}}") }}
  _ = with_totals.protect_with_percentages(counts, rules, known) catch refusal {{ Log.line("{{refusal}}") }}
  found
}}

fn main() {{
  numbers = Env.args().filter_map(arg => arg.to_int())
  [threshold, margin, row, column, ..] = numbers else return
  rules = Rules {{ threshold, margin, mandatory: [Cell {{ row, column }}], is_zero_sensitive: margin > 9 }}
  for total in totals([copy numbers, numbers.reversed()], rules, [:row(row)]) {{ Console.print("{{total}}") }}
}}
"""


def stet(project, *args):
    done = subprocess.run(["stet", *args], cwd=project, stdout=subprocess.PIPE, stderr=subprocess.STDOUT, text=True)
    assert done.returncode == 0 and "warning" not in done.stdout, done.stdout
    return done.stdout


def check_each(project, name, top, claim=""):
    programs = [(call, one_call_program(call, name, top, claim), [], "189\n") for call in calls]
    programs.append(("any table", general_program(name, top, claim), ["5", "4", "0", "0", "30", "40"], "158\n"))
    for label, code, args, output in programs:
        (project / "src/main.stet").write_text(code)
        stet(project, "prove")
        assert output in stet(project, "run", "--", *args), label
        print(f"{name}, {label}: proved", flush=True)


with tempfile.TemporaryDirectory() as folder:
    project = pathlib.Path(folder)
    stet(project, "new", ".", "tool", "empty")
    stet(project, "add", str(package), "stats/suppress")
    check_each(project, "stats/suppress", "must only panic explicitly", "\n  claim never panics")
    stet(project, "prove", "deps")

with tempfile.TemporaryDirectory() as folder:
    project = pathlib.Path(folder)
    stet(project, "new", ".", "tool", "empty")
    shutil.copytree(package / "src", project / "suppress/src")
    for file in ["suppress.stet", "with_totals.stet"]:
        shutil.copy(package / file, project / "suppress")

    with open(project / "package.stet", "a") as entries:
        entries.write("\nfolder suppress restricted\n")

    check_each(project, "suppress", "must not panic\nmust terminate")
