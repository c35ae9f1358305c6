#!/usr/bin/env python3
"""Runs the built program on a long log, and on one with as many valves as the format allows."""
import os
import struct
import subprocess
import zlib
from datetime import datetime, timedelta
from pathlib import Path


def run(*arguments, timeout=None):
    command = [os.environ["PROGRAM"], *arguments]
    ran = subprocess.run(command, check=True, stdout=subprocess.PIPE, text=True, timeout=timeout)
    return ran.stdout


def at(second):
    return (datetime(2027, 1, 1) + timedelta(seconds=second)).isoformat() + ".000Z"


def expect_whole_copy(log, record_count):
    run("excerpt", log, at(0), at(record_count - 1), f"{log}-copy")
    assert Path(f"{log}-copy").read_bytes() == Path(log).read_bytes()


def pack(log, rows):
    scans = "".join(f"{at(second)} {row}\n" for second, row in enumerate(rows))
    Path("scans").write_text(scans)
    run("pack", "scans", log)
    assert run("states", log) == scans
    assert f"the whole log, which has {len(rows):,} records" in run("compare", log)
    expect_whole_copy(log, len(rows))


def framed(sequence, kind, body):
    """A record as legacy/valvelog.h describes it, whose time is its sequence number."""
    record = kind + struct.pack("<I", sequence) + sequence.to_bytes(6, "little") + body
    record += struct.pack("<I", zlib.crc32(record))
    return b"\xc0" + record.replace(b"\xdb", b"\xdb\xdd").replace(b"\xc0", b"\xdb\xdc") + b"\xc0"


def write_chain(valve_count):
    """Writes a diagram in which the valves are in a row, between a tank and the vent."""
    lines = ["tank p0", f"vent p{valve_count}"]
    lines += [f"pipe p{n}" for n in range(1, valve_count)]
    lines += [f"valve {n} v{n} p{n} p{n + 1}" for n in range(valve_count)]
    Path("lab").write_text("\n".join(lines))


# One valve is open at a time, so each sweep along the row carries gas out in 50 stages.
write_chain(50)
sweep = ["0" * n + "1" + "0" * (49 - n) for n in range(50)]
pack("long", sweep * 2000)
assert run("routes", "long", "lab").count("p0 to p50, in 50 stages\n") == 2000
assert run("routes", "long", "lab", "--since", at(99_999)).count("p0 to p50, in 50 stages\n") == 1
assert "v49: 2,000 openings (0 routine), open 33m19s," in run("openings", "long", "lab")

# The whole row is filled and sealed before its last valve opens.
write_chain(65535)
pack("wide", ["1" * 65534 + "0", "0" * 65535, "0" * 65534 + "1"])
routes = run("routes", "wide", "lab")
assert routes.count("]->") == 65535 and "waits in p65534 for 1s" in routes
assert run("connections", "wide", "lab", at(0)).count("\n") == 1
assert run("changes", "wide", at(0), at(2)).count("\n") == 65535
assert "gas from p0\n" in run("openings", "wide", "lab")

# Gas is carried along that whole row, one valve at a time. Its scans would take 4 GB, so the records
# are written here. Reading back the gas's earlier waits at each stage would take half a minute.
sweep = [(b"S", struct.pack("<H", 65535) + (1).to_bytes(8192, "little"))]
sweep += [(b"T", struct.pack("<HH", n, n + 1)) for n in range(65534)]
Path("sweep").write_bytes(b"".join(framed(n, *record) for n, record in enumerate(sweep)))
assert "p0 to p65535, in 65535 stages\n" in run("routes", "sweep", "lab", timeout=10)

# One opening has 50,000 routes, since its outlet stays open while the tank's valve flaps.
write_chain(2)
pack("flapping", ["11", "01"] * 50_000)
assert "v1: 1 opening (0 routine), open 27h46m39s, draining 13h53m20s," in run(
    "openings", "flapping", "lab"
)

# Every valve is an outlet with a routine line.
outlets = [f"valve {n} v{n} dewar roof\nroutine v{n} 1\n" for n in range(65535)]
Path("lab").write_text("tank dewar\nvent roof\n" + "".join(outlets))
pack("outlets", ["0" * 65535, "1" * 65535, "0" * 65535])
assert "0 openings to look into, and 65,535 routine" in run("openings", "outlets", "lab")

# A million records are copied whole, and then one night of them.
Path("scans").write_text("".join(f"{at(n)} {1 << n % 96:096b}\n" for n in range(1_000_000)))
run("pack", "scans", "million")
expect_whole_copy("million", 1_000_000)
run("excerpt", "million", at(500_000), at(529_999), "night")
assert "the whole log, which has 30,000 records" in run("compare", "night")
