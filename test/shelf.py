#!/usr/bin/env python3
"""Checks the coins on the shelf in screenshots, since a page test can't read an SVG's pixels."""
import ast
import json
import math
import struct
import subprocess
import sys
import zlib

STEPS = """tab = dialed(); tab.resize(1280, 800); for _ in 0..%d { tab.press("space"); wait(1s) };
tab.screenshot("shelf"); [".purse > g", ".purse text"].map(part =>
tab.bounding_boxes(css(part)).map(it => (it.x, it.y, it.width, it.height)))"""


def read_png(path):
    """Returns a function that gives the color at x and y."""
    with open(path, "rb") as file:
        data = file.read()
    width, height, depth, kind = struct.unpack(">IIBB", data[16:26])
    step = {(8, 2): 3, (8, 6): 4}[depth, kind]
    packed, at = b"", 8
    while at < len(data):
        size, name = struct.unpack(">I4s", data[at:at + 8])
        if name == b"IDAT":
            packed += data[at + 8:at + 8 + size]
        at += size + 12

    # Each byte is stored as a difference from its neighbors, which are 0 beyond the top and left.
    raw, stride = zlib.decompress(packed), 1 + width * step
    rows = [bytearray((width + 1) * step)]
    for start in range(0, height * stride, stride):
        method, row = raw[start], bytearray(step) + raw[start + 1:start + stride]
        for i in range(step, len(row)):
            left, up, corner = row[i - step], rows[-1][i], rows[-1][i - step]
            if method == 4:
                guess = min(left, up, corner, key=lambda it: abs(left + up - corner - it))
            else:
                guess = (0, left, up, (left + up) // 2)[method]
            row[i] = (row[i] + guess) % 256
        rows.append(row)
    return lambda x, y: tuple(rows[y + 1][(x + 1) * step:][:3])


class Coin:
    """The colors of a coin's bare metal, which leaves out its rim, its glint and its number."""

    def __init__(self, color_at, box, number_box):
        left, top, width, height = box
        number_left, number_top, number_width, number_height = number_box
        self.bare = []
        for y in range(int(top), int(top + height)):
            for x in range(int(left), int(left + width)):
                across, down = x + 0.5 - left - width / 2, y + 0.5 - top - height / 2
                if math.hypot(across, down) > width / 2 - 4.5:
                    continue
                if -1 < x - number_left < number_width and -1 < y - number_top < number_height:
                    continue
                if across > 0 or down > 0:
                    self.bare.append(color_at(x, y))


def shelf_after(dropped):
    line = STEPS.replace("\n", " ") % dropped
    report = subprocess.check_output(["stet", "eval", "site/src/app.stet", "--json", line])
    parts = ast.literal_eval(json.loads(report)["lines"][0]["cases"][0]["results"][0])
    color_at = read_png("tmp/screenshots/shelf.png")
    coins = [Coin(color_at, *coin) for coin in zip(*parts)]
    assert len(coins) == 9 - dropped
    return coins


def faults_of(coins):
    for place, coin in enumerate(coins, 1):
        if any(max(channel) - min(channel) > 2 for channel in zip(*coin.bare)):
            yield f"something shows through coin {place}"


faults = list(faults_of(shelf_after(1)))
sys.exit("\n".join(faults) or None)
