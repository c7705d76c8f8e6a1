#!/usr/bin/env python3
"""Searches 10,000 functions that all use one helper, with a short ticket and with a pasted log."""
import json
import os
import subprocess

os.mkdir("tool")
with open("tool/common.py", "w") as file:
    file.write('def log(text):\n    """Writes a line to the audit trail."""\n')
for module in range(100):
    with open(f"tool/part{module}.py", "w") as file:
        file.write("from common import log\n")
        for step in range(100):
            file.write(f"""
def step_{step}(inv):
    # Checks the invoice and its totals.
    log(f"Invoice {{inv}} failed check {module * 100 + step} of the totals", "error")
    return step_{(step + 1) % 100}(inv)
""")


def listed(ticket, last_line=""):
    command = [os.environ["PROGRAM"], "tool"]
    run = subprocess.run(command, input=ticket, stdout=subprocess.PIPE, text=True, check=True, timeout=60)
    assert run.stdout.endswith("Searched 10,001 functions in 101 files.\n" + last_line), run.stdout
    return [line.split("  score")[0] for line in run.stdout.splitlines() if line[:1].isdigit()]


assert listed("The audit trail is empty") == ["1. log (common.py:1)"]

pasted_log = "".join(f"12:00:{line % 60} worker {line} saw invoice 'A{line}'\n" for line in range(2000))
found = listed(pasted_log + 'and then "Invoice A-7 failed check 4200 of the totals"')
assert found[0] == "1. step_0 (part42.py:3)", found

# Every function has the string "error", and so does every line of this log, however it's marked.
noisy_log = "".join(f"12:00:{line % 60} error in worker A{line % 50}\n" for line in range(30_000))
noisy_log += "Invoice A-7 failed check 4200 of the totals"
for ticket in [noisy_log, f"```\n{noisy_log}\n```", f'Ann wrote: "see `{noisy_log}` above"']:
    found = listed(ticket)
    assert found[0] == "1. step_0 (part42.py:3)", found

colored_log = "".join(f"\x1b[1;31m{word}\\u001b[0m " for word in noisy_log.split(" "))
assert listed(colored_log)[0] == "1. step_0 (part42.py:3)"

# Every function but the helper shares words with this signature.
mail = "The audit trail is empty\n" * 30_000 + "Regards,\n" + "Dana checks invoice totals\n--\n" * 30_000
assert listed(mail, "Left out the signature, from line 30001.\n") == ["1. log (common.py:1)"]

json_log = "".join(json.dumps({"detail": f'worker {line} saw "A7"\nand went on'}) + "\n" for line in range(1000))
found = listed(json_log + json.dumps({"detail": 'Invoice "A-7"\nfailed check 4200 of the totals'}))
assert found[0] == "1. step_0 (part42.py:3)", found


def traceback(module, order):
    frames = "".join(f'  File "/srv/part{module}.py", line {3 + 5 * step}, in step_{step}\n    go("error")\n' for step in range(20))
    return f"Traceback (most recent call last):\n{frames}KeyError: no order 'A{order}'\n"


# Each of 1,000 tracebacks has its own error line, and they all end in one of two functions.
tracebacks = [traceback(7 + order % 2, order) for order in range(1000)]
for ticket in ["".join(tracebacks), "".join(json.dumps({"exc": each}) + "\n" for each in tracebacks)]:
    found = listed(ticket + '"Invoice A-7 failed check 4200 of the totals"')
    assert found[:3] == ["1. step_19 (part7.py:98)", "2. step_19 (part8.py:98)", "3. step_0 (part42.py:3)"], found

# A generated form makes thousands of objects in one variable.
with open("tool/common.py", "w") as file:
    file.write('class Cell:\n    EMPTY = "The trail is empty"\ndef log(form):\n')
    file.writelines(f"    cell = Cell({row})\n    form.add(cell.EMPTY)\n" for row in range(5000))
assert listed('"The trail is empty"') == ["1. log (common.py:3)"]

# The helper's message is now behind thousands of other constants.
with open("tool/common.py", "w") as file:
    file.write('def log(key):\n    print(TEXT_20000)\nTEXT_0 = frozen("The trail is full")\n')
    file.writelines(f"TEXT_{step + 1} = TEXT_{step}[key]\n" for step in range(20_000))
assert listed('"The trail is full"') == ["1. log (common.py:1)"]
