#!/usr/bin/env python3
"""Times the built program on labs in which 47 dewars share one header."""
import random
import resource

from program import run, write_lab, write_scans

DEWARS = 47


def timed(*arguments):
    """Returns what the program prints, and the processor time that it takes."""
    before = resource.getrusage(resource.RUSAGE_CHILDREN).ru_utime
    printed = run(*arguments, timeout=120)
    return printed, resource.getrusage(resource.RUSAGE_CHILDREN).ru_utime - before


def header_lab():
    """Valve 1 is the only outlet. Each dewar has two valves, at the ends of a line of its own."""
    lines = ["tank bag", "pipe header", "vent roof"]
    lines += ["valve 0 recovery header bag", "valve 1 relief header roof"]
    for n in range(DEWARS):
        lines += [f"tank d{n}", f"pipe l{n}"]
        lines += [f"valve {2 + 2 * n} boil{n} d{n} l{n}", f"valve {3 + 2 * n} tie{n} l{n} header"]
    return lines


def search(command, log, rows):
    """Returns what the command prints. It has to take under 12 times as long as packing the log,
    which is a limit that a slower machine meets too."""
    _, packing = timed("pack", write_scans(log, rows), log)
    printed, searching = timed(command, log, write_lab(log, header_lab()))
    assert searching < 12 * packing, f"{log}: {command} took {searching:.1f}s, pack {packing:.1f}s"
    return printed


def blinking(count, first_valve, is_vented):
    """In every other record, one dewar is shut off, and each takes its turn."""
    for n in range(count):
        row = ["1"] * 96
        if not is_vented(n):
            row[1] = "0"
        if n % 2 and n < count - 110:
            row[first_valve + 2 * (n // 2 % DEWARS)] = "0"
        yield "".join(row)


def wandering(count):
    """Any dewar's valve may change, so most tanks are cut off. The header is often vented."""
    rng, row = random.Random(1), list("10" + "1" * 94)
    for n in range(count):
        valve = 1 if n % 5000 in (4900, 4950) else rng.randrange(2, 96)
        row[valve] = "10"[int(row[valve])]
        yield "".join(row)


printed = search("routes", "boil", blinking(1_000_000, 2, lambda n: 999_900 <= n < 999_950))
assert printed.count("to roof, directly\n") == printed.count("to roof") == 48

# It's as quick at the header's own valves, with the vent open, and with the tanks shut off.
printed = search("openings", "tie", blinking(200_000, 3, lambda n: 199_900 <= n < 199_950))
assert "relief: 1 opening (0 routine), open 50s, draining 50s," in printed
printed = search("openings", "vented", blinking(200_000, 2, lambda n: True))
assert "relief: 1 opening (0 routine), open 55h33m19s, draining 55h33m19s," in printed
printed = search("openings", "wandering", wandering(200_000))
assert "relief: 40 openings (0 routine), open 33m20s, draining 33m20s," in printed
