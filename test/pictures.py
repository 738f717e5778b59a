#!/usr/bin/env python3
# Checks the built program, $PROGRAM, with readers that share none of its code: each score has to
# equal both a count of the masks' differences and a count of the picture's marks. The poor fits have
# to be just the frames whose kept pose a camera contradicts. The scores of rounded angles have to
# hold up too.
import decimal
import filecmp
import random
import struct
import zlib

from footage import EXAMPLE, png_chunks, rows_of, run

RIG = EXAMPLE / "fly.json"
CAMERAS = ["front", "side", "top"]
HEADER = b"P4\n320 320\n"
ALL_BLACK = (1 << 320 * 320) - 1
MIN_PIXELS = 220
MARKS = [bytes([230, 20, 20]), bytes([20, 80, 255])]


def read_mask(path):
    with open(path, "rb") as file:
        assert file.read(len(HEADER)) == HEADER
        return int.from_bytes(file.read(), "big")


def write_mask(path, mask):
    with open(path, "wb") as file:
        file.write(HEADER + mask.to_bytes(320 * 40, "big"))


def add_specks(path):
    mask = read_mask(path)
    for _ in range(500):
        mask ^= 1 << random.randrange(320 * 320)
    write_mask(path, mask)


def count_bits(bits):
    return bin(bits).count("1")


def count_marks(path):
    chunks = png_chunks(path)
    assert list(chunks) == [b"IHDR", b"PLTE", b"IDAT", b"IEND"]
    assert struct.unpack(">IIBBBBB", chunks[b"IHDR"]) == (964, 320, 8, 3, 0, 0, 0)
    rows = zlib.decompress(chunks[b"IDAT"])
    assert len(rows) == 965 * 320 and not any(rows[::965])
    return sum(rows.count(chunks[b"PLTE"].index(color) // 3) for color in MARKS)


# Leaves the pictures in a new folder, and beside them the masks of the poses that were reported.
def checked_fit(folder, *options):
    result = run("fit", RIG, "masks", "--pictures", folder, *options)
    with open("report.csv", "w") as file:
        file.write(result.stdout)
    run("draw", RIG, "report.csv", "--out", folder)

    rows = rows_of(result.stdout)
    for row in rows:
        names = [f"{camera}/{row['frame']}.pbm" for camera in CAMERAS]
        differences = [read_mask(f"masks/{name}") ^ read_mask(f"{folder}/{name}") for name in names]
        assert int(row["score"]) == sum(map(count_bits, differences)), row
        assert int(row["score"]) == count_marks(f"{folder}/{row['frame']}.png"), row
    return rows, result.stderr.splitlines()


def contradicts_kept_pose(camera, frame):
    mask, drawn = (read_mask(f"{folder}/{camera}/{frame}.pbm") for folder in ["masks", "kept"])
    return any(
        count_bits(color & (mask ^ drawn)) > count_bits(color) / 2
        and count_bits(color & (mask ^ drawn)) >= MIN_PIXELS
        for color in [drawn, drawn ^ ALL_BLACK]
    )


random.seed(1)
run("draw", RIG, EXAMPLE / "wingbeat.csv", "--out", "masks")
for camera in CAMERAS:
    for frame in range(1, 13):
        add_specks(f"masks/{camera}/{frame}.pbm")

# Frames 13 to 24 repeat those, but one camera's mask is all white, all black, swapped or cut off.
for frame in range(1, 13):
    for i, camera in enumerate(CAMERAS):
        mask = read_mask(f"masks/{camera}/{frame}.pbm")
        ruins = [0, ALL_BLACK, mask ^ ALL_BLACK, mask & ALL_BLACK >> 320 * 14 * frame]
        write_mask(f"masks/{camera}/{frame + 12}.pbm", ruins[frame % 4] if i == frame % 3 else mask)

kept_rows, kept_lines = checked_fit("kept", "--keep-poor-fits")
rows, lines = checked_fit("refused")
assert len(rows) == len(kept_rows) == 24 and not kept_lines

poor_fits = []
for row, kept in zip(rows, kept_rows):
    frame = row["frame"]
    cameras = [camera for camera in CAMERAS if contradicts_kept_pose(camera, frame)]
    if cameras and kept["x"] != "unknown":
        poor_fits.append(f"wingpose: frame {frame} is a poor fit in camera {cameras[0]}")
        assert list(row.values())[2:] == ["unknown"] * 12 + ["0", "0", kept["trials"]], row
    else:
        assert row == kept and filecmp.cmp(f"kept/{frame}.png", f"refused/{frame}.png", False), row
assert lines == poor_fits, lines
assert all(row["x"] != "unknown" for row in rows[:12]) and len(poor_fits) >= 9

for places in range(4):
    rounded_rows, rounded_lines = checked_fit(f"rounded{places}", "--angle-decimals", str(places))
    assert len(rounded_rows) == 24 and rounded_lines == lines
    for rounded, row in zip(rounded_rows, rows):
        expected = list(row.values())
        for i in range(5, 14):
            if expected[i] != "unknown":
                step = decimal.Decimal(10) ** -places
                angle = decimal.Decimal(expected[i]).quantize(step, decimal.ROUND_HALF_UP)
                expected[i] = str(angle if angle else abs(angle))
        assert list(rounded.values())[2:14] == expected[2:14], rounded
        assert rounded["trials"] == row["trials"], rounded
        if places == 3:
            name = f"{row['frame']}.png"
            assert rounded == row and filecmp.cmp(f"rounded3/{name}", f"refused/{name}", False), row
