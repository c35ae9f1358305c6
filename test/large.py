#!/usr/bin/env python3
"""Runs the built program on long logs, and on ones with as many valves as the format allows."""
import struct
import zlib
from pathlib import Path

from program import at, run, write_lab, write_scans

MAX_VALVES = 65535


def expect_whole_copy(log, record_count):
    run("excerpt", log, at(0), at(record_count - 1), f"{log}-copy")
    assert Path(f"{log}-copy").read_bytes() == Path(log).read_bytes()


def pack_and_read_back(log, rows):
    """Packs the rows, and checks that `states`, the old reader and `excerpt` get them all back."""
    scans = write_scans(log, rows)
    run("pack", scans, log)
    assert run("states", log) == scans.read_text().replace("Z ", ".000Z ")
    assert f"the whole log, which has {len(rows):,} records" in run("compare", log)
    expect_whole_copy(log, len(rows))


def chain(valve_count):
    """The lines of a diagram in which the valves are in a row, between a tank and the vent."""
    lines = ["tank p0", f"vent p{valve_count}"]
    lines += [f"pipe p{n}" for n in range(1, valve_count)]
    return lines + [f"valve {n} v{n} p{n} p{n + 1}" for n in range(valve_count)]


def framed(sequence, kind, body):
    """A record as legacy/valvelog.h describes it, whose time is its sequence number."""
    record = kind + struct.pack("<I", sequence) + sequence.to_bytes(6, "little") + body
    record += struct.pack("<I", zlib.crc32(record))
    return b"\xc0" + record.replace(b"\xdb", b"\xdb\xdd").replace(b"\xc0", b"\xdb\xdc") + b"\xc0"


def check_many_routes(log):
    """One valve is open at a time, so each sweep along the chain carries gas out in 50 stages."""
    lab = write_lab(log, chain(50))
    sweep = ["0" * n + "1" + "0" * (49 - n) for n in range(50)]
    pack_and_read_back(log, sweep * 2000)
    assert run("routes", log, lab).count("p0 to p50, in 50 stages\n") == 2000
    assert run("routes", log, lab, "--since", at(99_999)).count("p0 to p50, in 50 stages\n") == 1
    assert "v49: 2,000 openings (0 routine), open 33m19s," in run("openings", log, lab)


def check_longest_stage(log):
    """The longest chain is filled and sealed before its last valve opens."""
    lab = write_lab(log, chain(MAX_VALVES))
    last = MAX_VALVES - 1
    pack_and_read_back(log, ["1" * last + "0", "0" * MAX_VALVES, "0" * last + "1"])
    routes = run("routes", log, lab)
    assert routes.count("]->") == MAX_VALVES and f"waits in p{last} for 1s" in routes
    assert run("connections", log, lab, at(0)).count("\n") == 1
    assert run("changes", log, at(0), at(2)).count("\n") == MAX_VALVES
    assert "gas from p0\n" in run("openings", log, lab)


def check_most_stages(log):
    """Gas is carried along the longest chain, one valve at a time. Reading back its earlier waits
    at each stage would take half a minute."""
    lab = write_lab(log, chain(MAX_VALVES))

    # The scans would take 4 GB, so the records are written here.
    only_first_open = (1).to_bytes((MAX_VALVES + 7) // 8, "little")
    records = [(b"S", struct.pack("<H", MAX_VALVES) + only_first_open)]
    records += [(b"T", struct.pack("<HH", n, n + 1)) for n in range(MAX_VALVES - 1)]
    Path(log).write_bytes(b"".join(framed(n, *record) for n, record in enumerate(records)))
    assert f"p0 to p{MAX_VALVES}, in {MAX_VALVES} stages\n" in run("routes", log, lab, timeout=10)


def check_busy_opening(log):
    """One opening has 50,000 routes, since its outlet stays open while the tank's valve flaps."""
    lab = write_lab(log, chain(2))
    pack_and_read_back(log, ["11", "01"] * 50_000)
    totals = "v1: 1 opening (0 routine), open 27h46m39s, draining 13h53m20s,"
    assert totals in run("openings", log, lab)


def check_most_outlets(log):
    """Every valve is an outlet with a routine line."""
    lines = ["tank dewar", "vent roof"]
    for n in range(MAX_VALVES):
        lines += [f"valve {n} v{n} dewar roof", f"routine v{n} 1"]
    lab = write_lab(log, lines)
    pack_and_read_back(log, ["0" * MAX_VALVES, "1" * MAX_VALVES, "0" * MAX_VALVES])
    assert f"0 openings to look into, and {MAX_VALVES:,} routine" in run("openings", log, lab)


def check_long_excerpts(log):
    """A million records are copied whole, and then one night of them."""
    run("pack", write_scans(log, (f"{1 << n % 96:096b}" for n in range(1_000_000))), log)
    expect_whole_copy(log, 1_000_000)
    run("excerpt", log, at(500_000), at(529_999), f"{log}-night")
    assert "the whole log, which has 30,000 records" in run("compare", f"{log}-night")


# Each check's files are named after its log.
check_many_routes("many-routes")
check_longest_stage("longest-stage")
check_most_stages("most-stages")
check_busy_opening("busy-opening")
check_most_outlets("most-outlets")
check_long_excerpts("long-excerpts")
