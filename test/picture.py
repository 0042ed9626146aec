#!/usr/bin/env python3
"""Checks the built program's picture against its index and its input, with Python's own zlib, and
then runs it on very large inputs."""
import csv
import os
import random
import struct
import subprocess
import zlib
from collections import Counter, defaultdict
from decimal import Decimal

WHITE = b"\xff\xff\xff"


def draw(rows, width, height, min_area=36, title=None):
    with open("in.csv", "w", newline="") as file:
        csv.writer(file).writerows([["Level"] * (len(rows[0]) - 1) + ["Amount"]] + rows)
    options = f"--width {width} --height {height} --min-area {min_area}".split()
    options += ["--title", title] if title else []
    command = [os.environ["PROGRAM"], "in.csv", "-o", "map.png", "--index", "map.csv"]
    subprocess.run(command + options, check=True, timeout=120)
    with open("map.csv", newline="") as file:
        return list(csv.DictReader(file))


def awards(count):
    rng = random.Random(count)
    return [
        [f"Faculty {rng.randrange(7)}", f"Dépt {rng.randrange(6)}", f"Award {number}",
         f"{rng.lognormvariate(9, 2):.2f}"]
        for number in range(count)
    ]


def png_lines(width, height):
    """Yields each line of the picture as it's stored, after checking every checksum on the way."""
    stream, pending, kinds = zlib.decompressobj(), b"", []
    with open("map.png", "rb") as file:
        assert file.read(8) == b"\x89PNG\r\n\x1a\n"
        while size := file.read(4):
            chunk = file.read(4 + int.from_bytes(size, "big"))
            assert int.from_bytes(file.read(4), "big") == zlib.crc32(chunk)
            kinds.append(chunk[:4])
            if chunk[:4] == b"IHDR":
                assert struct.unpack(">IIBBBBB", chunk[4:]) == (width, height, 8, 2, 0, 0, 0)
            if chunk[:4] == b"IDAT":
                pending += stream.decompress(chunk[4:])
                while len(pending) > 3 * width:
                    yield pending[:3 * width + 1]
                    pending = pending[3 * width + 1:]
    assert stream.eof and not pending and (kinds[0], kinds[-1]) == (b"IHDR", b"IEND")


def paeth(left, above, corner):
    return min(left, above, corner, key=lambda byte: abs(left + above - corner - byte))


def read_picture(width, height):
    pixels, above = {}, bytes(3 + 3 * width)
    for y, line in enumerate(png_lines(width, height)):
        predict = {1: lambda left, *_: left, 4: paeth}[line[0]]
        row = bytearray(3)
        for at, byte in enumerate(line[1:]):
            row.append((byte + predict(row[at], above[at + 3], above[at])) % 256)
        above = bytes(row)
        pixels.update(((x, y), above[3 * x + 3:3 * x + 6]) for x in range(width))
    assert len(pixels) == width * height
    return pixels


def pixels_of(row):
    x, y, width, height = (int(row[name]) for name in ("x", "y", "width", "height"))
    return [(x + across, y + down) for down in range(height) for across in range(width)]


def check_awards(rows, index):
    listed = [(row["path"], row["amount"]) for row in index if row["kind"] in ("award", "pooled")]
    assert Counter(listed) == Counter((" / ".join(row[:-1]), row[-1]) for row in rows)


def check_picture(count, width, height, title=None):
    rows = awards(count)
    index = draw(rows, width, height, title=title)
    picture = read_picture(width, height)
    check_awards(rows, index)
    finals = [row for row in index if row["kind"] in ("award", "pool")]
    assert Counter(pixel for row in finals for pixel in pixels_of(row)) == Counter(picture.keys())
    assert b"\0\0\0" not in picture.values(), "a pixel wasn't painted"

    children = defaultdict(list)
    for row in index:
        children[row["parent"]].append(row)
    for row in index:
        if row["kind"] in ("total", "group", "pool"):
            inside = children[row["id"]]
            assert sum(Decimal(child["amount"]) for child in inside) == Decimal(row["amount"])
            assert sum(int(child["awards"]) for child in inside) == int(row["awards"])
        if row["kind"] in ("total", "group"):
            covered = Counter(pixel for child in inside for pixel in pixels_of(child))
            assert covered == Counter(pixels_of(row))

    # Only letters are white.
    letters = {pixel for pixel, color in picture.items() if color == WHITE}
    labeled = [set(pixels_of(row)) for row in index if row["label"].startswith("name")]
    assert all(pixels & letters for pixels in labeled) and letters <= set().union(*labeled)

    # The strongest of red, green and blue changes with the hue, and never within an award.
    for row in finals:
        colors = {picture[pixel] for pixel in pixels_of(row)} - {WHITE}
        assert any(all(color[at] == max(color) for color in colors) for at in range(3))


for case in [(40, 640, 360), (3000, 801, 533), (500, 1, 1), (500, 1, 900), (500, 900, 2)]:
    check_picture(*case)
    check_picture(*case, title="Awards 2026/27")

# The largest picture, with a rectangle for most of 300,000 awards.
many = awards(300_000)
untitled = draw(many, 16_384, 16_384, min_area=1)
check_awards(many, untitled)
assert sum(1 for _ in png_lines(16_384, 16_384)) == 16_384

# A title that's nearly as long as an argument can be moves nothing, and is in no other path.
title = " ".join(["Awards"] * 18_000)
total, *rest = draw(many, 16_384, 16_384, min_area=1, title=title)
assert total == untitled[0] | {"path": title, "label": "name and amount"}
assert Decimal(total["amount"]) == sum(Decimal(row[-1]) for row in many)
for row, before in zip(rest, untitled[1:], strict=True):
    assert row == before | {"label": row["label"]}
os.remove("map.png")

# One award for every pixel.
index = draw([[f"Award {number}", "1"] for number in range(250_000)], 500, 500, min_area=1)
assert Counter((row["width"], row["height"]) for row in index[1:]) == {("1", "1"): 250_000}

# A tree that's far deeper than any stack.
csv.field_size_limit(1 << 30)
deep = [["g"] * 500_000 + ["Small", "1.00"], [""] * 500_000 + ["Large", "1000000.00"]]
assert [row["kind"] for row in draw(deep, 100, 100)] == ["total", "award", "pool", "pooled"]
