"""Writes a tool of 10,000 functions that all use one helper, for the scripts that search it."""
import os
import subprocess

os.mkdir("tool")
with open("tool/common.py", "w") as file:
    file.write('def log(text):\n    """Writes a line to the audit trail."""\n')
for module in range(100):
    with open(f"tool/part{module}.py", "w") as file:
        file.write("from common import log\n")
        for step in range(100):
            file.write(f"""
def step_{step}(inv):
    # Checks the invoice and its totals.
    log(f"Invoice {{inv}} failed check {module * 100 + step} of the totals", "error")
    return step_{(step + 1) % 100}(inv)
""")


def listed(ticket, last_line=""):
    command = [os.environ["PROGRAM"], "tool"]
    run = subprocess.run(command, input=ticket, stdout=subprocess.PIPE, text=True, check=True, timeout=60)
    assert run.stdout.endswith("Searched 10,001 functions in 101 files.\n" + last_line), run.stdout
    return [line.split("  score")[0] for line in run.stdout.splitlines() if line[:1].isdigit()]
