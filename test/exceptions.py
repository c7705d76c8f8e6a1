#!/usr/bin/env python3
"""Compares the messages that each function is quoted for with those that Python's own exception has."""
import os
import random
import re
import subprocess

ATTRIBUTES = ["message", "hint"]
choose = random.Random(1)
source, defined, classes = "", {}, []
for family in range(40):
    relatives = []
    while len(relatives) < 8:
        name = f"C{len(classes)}{choose.choice(['', 'Error'])}"
        bases = choose.sample(relatives, choose.randint(0, min(3, len(relatives))))
        if choose.random() < 0.4:
            bases.append("Exception")
        body = [f"{each} = '{each} {100 + len(classes)}'" for each in ATTRIBUTES if choose.random() < 0.4]
        code = f"class {name}({', '.join(bases)}): {'; '.join(body) or 'pass'}\n"
        try:
            exec(code, defined)
        except TypeError:  # Python can't put these bases in order.
            continue
        source += code
        relatives.append(name)
        classes.append(name)

expected = set()
for name in classes:
    if issubclass(defined[name], Exception):
        source += f"def raise_{name}(): raise {name}()\n"
        expected |= {(name, getattr(defined[name], each)) for each in ATTRIBUTES if hasattr(defined[name], each)}

with open("tool.py", "w") as file:
    file.write(source)
ticket = ", ".join(f'"{text}"' for text in re.findall("'(.+?)'", source))
command = [os.environ["PROGRAM"], "tool.py", "-n", str(len(classes))]
run = subprocess.run(command, input=ticket, stdout=subprocess.PIPE, text=True, check=True, timeout=60)
found = {
    (re.search(r"raise_(\w+)", listing)[1], text)
    for listing in run.stdout.split("\n\n")
    for text in re.findall('quoted message "(.+?)"', listing)
}
assert len(expected) > 200
assert found == expected, f"{len(expected - found)} are missed, and {len(found - expected)} are false"
