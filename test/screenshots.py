"""Takes and reads screenshots, for the scripts that check pixels."""
import ast
import json
import struct
import subprocess
import zlib


def run_steps(steps):
    """Runs a page test's steps, and returns the lists and numbers that they end with."""
    helpers = "site/src/page_tests/player.tests"
    command = ["stet", "eval", helpers, "--json", steps.replace("\n", " ")]
    report = json.loads(subprocess.check_output(command))
    return ast.literal_eval(report["lines"][0]["cases"][0]["results"][0])


def read_png(name, columns):
    """Returns a function that gives the color at x and y, for an x below `columns`."""
    with open(f"tmp/screenshots/{name}.png", "rb") as file:
        data = file.read()
    width, height, depth, kind = struct.unpack(">IIBB", data[16:26])
    step = {(8, 2): 3, (8, 6): 4}[depth, kind]
    packed, at = b"", 8
    while at < len(data):
        size, chunk = struct.unpack(">I4s", data[at:at + 8])
        if chunk == b"IDAT":
            packed += data[at + 8:at + 8 + size]
        at += size + 12

    # Each byte is stored as a difference from its neighbors, which are 0 beyond the top and left.
    raw, stride = zlib.decompress(packed), 1 + width * step
    rows = [bytearray((columns + 1) * step)]
    for start in range(0, height * stride, stride):
        method, row = raw[start], bytearray(step) + raw[start + 1:start + 1 + columns * step]
        for i in range(step, len(row)):
            left, up, corner = row[i - step], rows[-1][i], rows[-1][i - step]
            if method == 4:
                guess = min(left, up, corner, key=lambda it: abs(left + up - corner - it))
            else:
                guess = (0, left, up, (left + up) // 2)[method]
            row[i] = (row[i] + guess) % 256
        rows.append(row)
    return lambda x, y: tuple(rows[y + 1][(x + 1) * step:][:3])
