#!/usr/bin/env python3
"""Runs the built program on a study far larger than the sixty records that it's meant for.

To time other sizes by hand: large.py RECORDS LANES
"""
import fcntl
import json
import os
import pty
import select
import struct
import subprocess
import sys
import termios
import time
from pathlib import Path

RECORDS, LANES = map(int, sys.argv[1:] or (1000, 40))


def family_baptism(number, trade):
    return {
        "kind": "child",
        "date": {"year": 1840 + number % 7, "month": 1 + number % 12},
        "spouse": "Mary",
        "father": "Thomas Hale",
        "mother": "Sarah",
        "trade": trade,
        "children": f"Child {number}",
        "source": f"register page {number}",
    }


def entry(number):
    """Every fourth record is a stray, and the rest are dealt out with no regard for clashes.

    Lanes 2 and 3 are families that differ by trade, and some strays fit both.
    """
    record = {
        "kind": ["census", "child", "marriage", "remarriage", "child", "baptism", "burial"][number % 7],
        "date": {"year": 1800 + number % 97},
        "age": {"years": 20 + number % 43},
        "spouse": ["Mary Cole", "Ann", "Mary"][number % 3],
        "source": f"register page {number}",
    }
    lane = number // 4 % LANES if number % 4 else None
    if lane in (1, 2) or number % 40 == 0:
        record = family_baptism(number, "farmer" if lane == 2 else "weaver")
    return {"number": number, "lane": lane, "record": record}


def press(terminal, keys, expected):
    started, seen = time.monotonic(), b""
    os.write(terminal, keys.encode())
    while expected.encode() not in seen:
        assert select.select([terminal], [], [], 120)[0], f"it never showed {expected}"
        seen += os.read(terminal, 65536)
    print(f"{keys!r}: {time.monotonic() - started:.2f} s")


def run(folder, lane_count, entries, presses):
    """Opens a new study, presses the keys, quits, and returns the saved entries."""
    study = {
        "name": "John Hale",
        "tolerance": 2,
        "lanes": [""] * lane_count,
        "entries": entries,
        "next_number": len(entries) + 1,
    }
    folder.mkdir()
    (folder / "records.json").write_text(json.dumps(study))

    terminal, child_end = pty.openpty()
    fcntl.ioctl(child_end, termios.TIOCSWINSZ, struct.pack("4H", 24, 80, 0, 0))
    program = subprocess.Popen(
        [os.environ["PROGRAM"], folder], stdin=child_end, stdout=child_end, env={**os.environ, "TERM": "xterm"}
    )
    try:
        press(terminal, "", "Strays")
        for keys, expected in presses:
            press(terminal, keys, expected)
        press(terminal, "q", "\x1b[?1049l")  # This leaves the full screen.
        assert program.wait(120) == 0
    finally:
        program.kill()

    return json.loads((folder / "records.json").read_text())["entries"]


folder = Path("large")
entries = [entry(number) for number in range(1, RECORDS + 1)]
saved = run(folder, LANES, entries, [("1", "went"), ("d", "in-doubt.txt"), ("q", "Strays")])
assert len(saved) == RECORDS
assert sum("lane" not in each for each in saved) == RECORDS // 4 - 1

stories = (folder / "life-stories.txt").read_text("utf-8")
doubts = (folder / "in-doubt.txt").read_text("utf-8")
for each in saved:
    source = each["record"]["source"] + "\n"
    assert (source in stories) == ("lane" in each)
    assert (source in doubts) == ("lane" not in each)

if RECORDS >= 1000 and LANES > 2:
    assert "Close baptisms" in stories and "Close baptisms" in doubts
    assert "Lane 2 is likeliest: father #5, mother #5, spouse #5, trade #5" in doubts


def crowded_entry(number):
    """Every stray fits the only lane, so > compares each with all the others, in several spellings.

    The last two are burials, which clash with each other.
    """
    record = {
        "kind": "child",
        "date": {"year": 1825 + number % 30, "month": 1 + number % 12},
        "spouse": ["Mary", "Mary Hale", "Mary Cole"][number % 3],
        "father": ["Thomas", "Thomas Hale"][number % 2],
        "source": f"register page {number}",
    }
    if number >= RECORDS - 1:
        record.update(kind="burial", date={"year": 1871 + number - RECORDS})
    return {"number": number, "lane": 0 if number == 1 else None, "record": record}


entries = [crowded_entry(number) for number in range(1, RECORDS + 1)]
saved = run(Path("crowded"), 1, entries, [(">", "moved")])
assert [each.get("lane") for each in saved] == [0] * (RECORDS - 1) + [None]
