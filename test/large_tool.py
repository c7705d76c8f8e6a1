"""A tool of 10,000 functions that all use one helper, for the scripts that search it."""
import os
import subprocess

STEP = """
def step_{step}(inv):
    # Checks the invoice and its totals.
    log(f"Invoice {{inv}} failed check {check} of the totals", "error")
    return step_{next_step}(inv)
"""


def write_tool():
    os.mkdir("tool")
    with open("tool/common.py", "w") as file:
        file.write('def log(text):\n    """Writes a line to the audit trail."""\n')
    for module in range(100):
        with open(f"tool/part{module}.py", "w") as file:
            file.write("from common import log\n")
            for step in range(100):
                file.write(STEP.format(step=step, check=module * 100 + step, next_step=(step + 1) % 100))


def listed(ticket, last_line=""):
    command = [os.environ["PROGRAM"], "tool"]
    run = subprocess.run(command, input=ticket, stdout=subprocess.PIPE, text=True, check=True, timeout=60)
    assert run.stdout.endswith("Searched 10,001 functions in 101 files.\n" + last_line), run.stdout
    return [line.split("  score")[0] for line in run.stdout.splitlines() if line[:1].isdigit()]
