#!/usr/bin/env python3
"""Searches a large tool with a very long function, and with a long chain of constants."""
from large_tool import listed, write_tool

write_tool()

# A generated form makes thousands of objects in one variable.
with open("tool/common.py", "w") as file:
    file.write('class Cell:\n    EMPTY = "The trail is empty"\ndef log(form):\n')
    file.writelines(f"    cell = Cell({row})\n    form.add(cell.EMPTY)\n" for row in range(5000))
assert listed('"The trail is empty"') == ["1. log (common.py:3)"]

# The helper's message is now behind thousands of other constants.
with open("tool/common.py", "w") as file:
    file.write('def log(key):\n    print(TEXT_20000)\nTEXT_0 = frozen("The trail is full")\n')
    file.writelines(f"TEXT_{step + 1} = TEXT_{step}[key]\n" for step in range(20_000))
assert listed('"The trail is full"') == ["1. log (common.py:1)"]
