#!/usr/bin/env python3
"""Searches a large tool with a short ticket and with pasted logs."""
from large_tool import listed, write_tool

write_tool()

assert listed("The audit trail is empty") == ["1. log (common.py:1)"]

pasted_log = "".join(f"12:00:{line % 60} worker {line} saw invoice 'A{line}'\n" for line in range(2000))
found = listed(pasted_log + 'and then "Invoice A-7 failed check 4200 of the totals"')
assert found[0] == "1. step_0 (part42.py:3)", found

# Every function has the string "error", and so does every line of this log, however it's marked.
noisy_log = "".join(f"12:00:{line % 60} error in worker A{line % 50}\n" for line in range(30_000))
noisy_log += "Invoice A-7 failed check 4200 of the totals"
for ticket in [noisy_log, f"```\n{noisy_log}\n```", f'Ann wrote: "see `{noisy_log}` above"']:
    found = listed(ticket)
    assert found[0] == "1. step_0 (part42.py:3)", found

colored_log = "".join(f"\x1b[1;31m{word}\\u001b[0m " for word in noisy_log.split(" "))
assert listed(colored_log)[0] == "1. step_0 (part42.py:3)"
