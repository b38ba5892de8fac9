#!/usr/bin/env python3
"""Checks the coins on the shelf in screenshots, since a page test can't read an SVG's pixels."""
import ast
import json
import math
import statistics
import struct
import subprocess
import sys
import zlib

# Takes a picture before each coin drops, and gives the boxes of the coins and of their numbers.
STEPS = """tab = dialed(); tab.resize(1280, 800); List.filled_by(9, dropped => {
  if dropped > 0 { tab.press("space"); wait(1s) };
  tab.screenshot("shelf-{dropped}");
  [".purse > g", ".purse text"].map(part =>
    tab.bounding_boxes(css(part)).map(it => (it.x, it.y, it.width, it.height)))
})""".replace("\n", " ")

# The phone box is within this many pixels of the left, and the rest is slow to decode.
COLUMNS = 520


def read_png(path):
    """Returns a function that gives the color at x and y."""
    with open(path, "rb") as file:
        data = file.read()
    width, height, depth, kind = struct.unpack(">IIBB", data[16:26])
    step = {(8, 2): 3, (8, 6): 4}[depth, kind]
    packed, at = b"", 8
    while at < len(data):
        size, name = struct.unpack(">I4s", data[at:at + 8])
        if name == b"IDAT":
            packed += data[at + 8:at + 8 + size]
        at += size + 12

    # Each byte is stored as a difference from its neighbors, which are 0 beyond the top and left.
    raw, stride = zlib.decompress(packed), 1 + width * step
    rows = [bytearray((COLUMNS + 1) * step)]
    for start in range(0, height * stride, stride):
        method, row = raw[start], bytearray(step) + raw[start + 1:start + 1 + COLUMNS * step]
        for i in range(step, len(row)):
            left, up, corner = row[i - step], rows[-1][i], rows[-1][i - step]
            if method == 4:
                guess = min(left, up, corner, key=lambda it: abs(left + up - corner - it))
            else:
                guess = (0, left, up, (left + up) // 2)[method]
            row[i] = (row[i] + guess) % 256
        rows.append(row)
    return lambda x, y: tuple(rows[y + 1][(x + 1) * step:][:3])


def luminance(color):
    """As WCAG defines it."""
    red, green, blue = (it / 3294.6 if it <= 10 else ((it / 255 + 0.055) / 1.055) ** 2.4 for it in color)
    return 0.2126 * red + 0.7152 * green + 0.0722 * blue


class Coin:
    """The colors of a coin's number and of its bare metal, which leaves out its rim and its glint."""

    def __init__(self, color_at, box, number_box):
        left, top, width, height = box
        number_left, number_top, number_width, number_height = number_box
        self.bare, self.number = [], []
        for y in range(int(top), int(top + height)):
            for x in range(int(left), int(left + width)):
                across, down = x + 0.5 - left - width / 2, y + 0.5 - top - height / 2
                if math.hypot(across, down) > width / 2 - 4.5:
                    continue
                if -1 < x - number_left < number_width and -1 < y - number_top < number_height:
                    self.number.append(color_at(x, y))
                elif across > 0 or down > 0:
                    self.bare.append(color_at(x, y))

    def brightness(self):
        return statistics.median(map(luminance, self.bare))

    def contrast(self):
        """WCAG's ratio to the metal, which at least ten of the number's pixels reach."""
        ratios = [(luminance(it) + 0.05) / (self.brightness() + 0.05) for it in self.number]
        return sorted(max(it, 1 / it) for it in ratios)[-10]


def shelves():
    report = subprocess.check_output(["stet", "eval", "site/src/app.stet", "--json", STEPS])
    boxes = ast.literal_eval(json.loads(report)["lines"][0]["cases"][0]["results"][0])
    assert [len(coins) for coins, _ in boxes] == [9, 8, 7, 6, 5, 4, 3, 2, 1]
    for dropped, parts in enumerate(boxes):
        color_at = read_png(f"tmp/screenshots/shelf-{dropped}.png")
        yield [Coin(color_at, *coin) for coin in zip(*parts)]


def faults_of(coins):
    for place, coin in enumerate(coins, 1):
        if any(max(channel) - min(channel) > 2 for channel in zip(*coin.bare)):
            yield f"something shows through coin {place}"
        if coin.contrast() < 4.5:
            yield f"coin {place}'s number has a contrast of only {coin.contrast():.1f}"
        if place > 1 and coins[0].brightness() < 1.7 * coin.brightness():
            yield f"the first coin isn't plainly brighter than coin {place}"


faults = [f"With {len(coins)} left, {fault}." for coins in shelves() for fault in faults_of(coins)]
sys.exit("\n".join(faults) or None)
