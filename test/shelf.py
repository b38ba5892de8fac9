#!/usr/bin/env python3
"""Checks the coins on the shelf in screenshots, since a page test can't read an SVG's pixels."""
import math
import statistics
import sys

from screenshots import read_png, run_steps

# Takes a picture before each coin drops, and gives the boxes of the coins and of their numbers.
STEPS = """tab = open_tab("/"); dial(tab); tab.resize(1280, 800);
List.filled_by(9, dropped => {
  if dropped > 0 { tab.press("space"); wait(1s) };
  tab.screenshot("shelf-{dropped}");
  [".purse > g", ".purse text"].map(part =>
    tab.bounding_boxes(css(part)).map(it => (it.x, it.y, it.width, it.height)))
})"""

# The phone box is within this many pixels of the left, and the rest is slow to decode.
COLUMNS = 520


def luminance(color):
    """As WCAG defines it."""
    red, green, blue = (it / 3294.6 if it <= 10 else ((it / 255 + 0.055) / 1.055) ** 2.4 for it in color)
    return 0.2126 * red + 0.7152 * green + 0.0722 * blue


class Coin:
    """The colors of a coin's number and of its bare metal, which leaves out its rim and its glint."""

    def __init__(self, color_at, box, number_box):
        left, top, width, height = box
        number_left, number_top, number_width, number_height = number_box
        self.bare, self.number = [], []
        for y in range(int(top), int(top + height)):
            for x in range(int(left), int(left + width)):
                across, down = x + 0.5 - left - width / 2, y + 0.5 - top - height / 2
                if math.hypot(across, down) > width / 2 - 4.5:
                    continue
                if -1 < x - number_left < number_width and -1 < y - number_top < number_height:
                    self.number.append(color_at(x, y))
                elif across > 0 or down > 0:
                    self.bare.append(color_at(x, y))

    def brightness(self):
        return statistics.median(map(luminance, self.bare))

    def contrast(self):
        """WCAG's ratio to the metal, which at least ten of the number's pixels reach."""
        ratios = [(luminance(it) + 0.05) / (self.brightness() + 0.05) for it in self.number]
        return sorted(max(it, 1 / it) for it in ratios)[-10]


def shelves():
    boxes = run_steps(STEPS)
    assert [len(coins) for coins, _ in boxes] == [9, 8, 7, 6, 5, 4, 3, 2, 1]
    for dropped, parts in enumerate(boxes):
        color_at = read_png(f"shelf-{dropped}", COLUMNS)
        yield [Coin(color_at, *coin) for coin in zip(*parts)]


def faults_of(coins):
    for place, coin in enumerate(coins, 1):
        if any(max(channel) - min(channel) > 2 for channel in zip(*coin.bare)):
            yield f"something shows through coin {place}"
        if coin.contrast() < 4.5:
            yield f"coin {place}'s number has a contrast of only {coin.contrast():.1f}"
        if place > 1 and coins[0].brightness() < 1.7 * coin.brightness():
            yield f"the first coin isn't plainly brighter than coin {place}"


faults = [f"With {len(coins)} left, {fault}." for coins in shelves() for fault in faults_of(coins)]
sys.exit("\n".join(faults) or None)
