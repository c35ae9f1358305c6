"""What the scripts share: running the built program, and writing its input."""
import os
import subprocess
from datetime import datetime, timedelta
from pathlib import Path


def run(*arguments, timeout=None):
    """Returns what the program prints. It has to exit with 0."""
    command = [os.environ["PROGRAM"], *arguments]
    ran = subprocess.run(command, check=True, stdout=subprocess.PIPE, text=True, timeout=timeout)
    return ran.stdout


def at(second):
    return (datetime(2027, 1, 1) + timedelta(seconds=second)).isoformat() + "Z"


def write_scans(name, rows):
    """Writes NAME.scans, with a row of valves for each second, and returns its path."""
    return write_lines(f"{name}.scans", (f"{at(second)} {row}" for second, row in enumerate(rows)))


def write_lab(name, lines):
    """Writes the diagram NAME.lab, and returns its path."""
    return write_lines(f"{name}.lab", lines)


def write_lines(name, lines):
    with open(name, "x") as file:
        file.writelines(f"{line}\n" for line in lines)
    return Path(name)
