#!/usr/bin/env python3
# Checks the built program, $PROGRAM, with readers that share none of its code: each score has to
# equal both a count of the masks' differences and a count of the picture's marks.
import csv
import os
import random
import struct
import subprocess
import zlib

EXAMPLE = os.path.join(os.path.dirname(os.path.abspath(__file__)), "..", "example")
RIG = os.path.join(EXAMPLE, "fly.json")
CAMERAS = ["front", "side", "top"]
HEADER = b"P4\n320 320\n"
MARKS = [bytes([230, 20, 20]), bytes([20, 80, 255])]


def run(*arguments):
    return subprocess.check_output([os.environ["PROGRAM"], *arguments], text=True)


def read_mask(path):
    with open(path, "rb") as file:
        assert file.read(len(HEADER)) == HEADER
        return int.from_bytes(file.read(), "big")


def add_specks(path):
    mask = read_mask(path)
    for _ in range(500):
        mask ^= 1 << random.randrange(320 * 320)
    with open(path, "wb") as file:
        file.write(HEADER + mask.to_bytes(320 * 40, "big"))


def count_marks(path):
    chunks = {}
    with open(path, "rb") as file:
        assert file.read(8) == b"\x89PNG\r\n\x1a\n"
        while start := file.read(8):
            size, kind = struct.unpack(">I4s", start)
            body = file.read(size)
            assert file.read(4) == struct.pack(">I", zlib.crc32(kind + body))
            chunks[kind] = chunks.get(kind, b"") + body
    assert list(chunks) == [b"IHDR", b"PLTE", b"IDAT", b"IEND"]
    assert struct.unpack(">IIBBBBB", chunks[b"IHDR"]) == (964, 320, 8, 3, 0, 0, 0)
    rows = zlib.decompress(chunks[b"IDAT"])
    assert len(rows) == 965 * 320 and not any(rows[::965])
    return sum(rows.count(chunks[b"PLTE"].index(color) // 3) for color in MARKS)


random.seed(1)
run("draw", RIG, os.path.join(EXAMPLE, "wingbeat.csv"), "--out", "masks")
for camera in CAMERAS:
    for frame in range(1, 13):
        add_specks(f"masks/{camera}/{frame}.pbm")

report = run("fit", RIG, "masks", "--pictures", "pictures")
with open("report.csv", "w") as file:
    file.write(report)
run("draw", RIG, "report.csv", "--out", "fitted")

rows = list(csv.DictReader(report.splitlines()))
assert len(rows) == 12
for row in rows:
    names = [f"{camera}/{row['frame']}.pbm" for camera in CAMERAS]
    differences = [read_mask(f"masks/{name}") ^ read_mask(f"fitted/{name}") for name in names]
    assert int(row["score"]) == sum(bin(bits).count("1") for bits in differences), row
    assert int(row["score"]) == count_marks(f"pictures/{row['frame']}.png"), row
