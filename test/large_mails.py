#!/usr/bin/env python3
"""Searches a large tool with a long signature, a JSON log and many tracebacks."""
import json

from large_tool import listed, write_tool

write_tool()

# Every function but the helper shares words with this signature.
mail = "The audit trail is empty\n" * 30_000 + "Regards,\n" + "Dana checks invoice totals\n--\n" * 30_000
assert listed(mail, "Left out the signature, from line 30001.\n") == ["1. log (common.py:1)"]

json_log = "".join(json.dumps({"detail": f'worker {line} saw "A7"\nand went on'}) + "\n" for line in range(1000))
found = listed(json_log + json.dumps({"detail": 'Invoice "A-7"\nfailed check 4200 of the totals'}))
assert found[0] == "1. step_0 (part42.py:3)", found


def traceback(module, order):
    frames = "".join(f'  File "/srv/part{module}.py", line {3 + 5 * step}, in step_{step}\n    go("error")\n' for step in range(20))
    return f"Traceback (most recent call last):\n{frames}KeyError: no order 'A{order}'\n"


# Each of 1,000 tracebacks has its own error line, and they all end in one of two functions.
tracebacks = [traceback(7 + order % 2, order) for order in range(1000)]
for ticket in ["".join(tracebacks), "".join(json.dumps({"exc": each}) + "\n" for each in tracebacks)]:
    found = listed(ticket + '"Invoice A-7 failed check 4200 of the totals"')
    assert found[:3] == ["1. step_19 (part7.py:98)", "2. step_19 (part8.py:98)", "3. step_0 (part42.py:3)"], found
