#!/usr/bin/env python3
"""Checks that no line shows through a label beside a bar, in the sample.

A page test can't read the screen's pixels, so this takes pictures in Chromium. One has the labels
painted over, to find where they are. Another has the chart's lines painted, and so wide that they
run behind every label. The labels have to look just as they do without that.
"""
import struct
import tempfile
import zlib

from helpers.chromium import Browser, serve_site

PAINT = b"\xff\x00\xff"
LABELS = ".note { background: #f0f !important }"
LINES = """
.lanes :is(.line, .slipped) { outline: 400px solid #f0f !important }
.lanes polyline { stroke: #f0f !important; stroke-width: 30 !important; opacity: 1 !important }
"""


def pixels_of(png):
    width, height, depth, kind = struct.unpack(">IIBB", png[16:26])
    assert (depth, kind) == (8, 2), "the picture isn't in 8-bit RGB"
    packed, at = b"", 8
    while at < len(png):
        size, name = struct.unpack(">I4s", png[at:at + 8])
        if name == b"IDAT":
            packed += png[at + 8:at + 8 + size]
        at += size + 12

    data, stride = zlib.decompress(packed), 3 * width + 1
    above = bytes(3 * width + 3)  # Each row gets a black pixel in front, as PNG's filters assume.
    for start in range(0, height * stride, stride):
        row = bytearray(3) + data[start + 1:start + stride]
        for i in range(3, len(row)):
            left, up, corner = row[i - 3], above[i], above[i - 3]
            if data[start] == 4:
                guess = min(left, up, corner, key=lambda it: abs(left + up - corner - it))
            else:
                guess = (0, left, up, (left + up) // 2)[data[start]]
            row[i] = (row[i] + guess) % 256
        yield from (bytes(row[i:i + 3]) for i in range(3, len(row), 3))
        above = row


def take_picture(browser, style):
    browser.set_style(style)
    return list(pixels_of(browser.screenshot()))


with tempfile.TemporaryDirectory(ignore_cleanup_errors=True) as profile:
    with Browser(profile, serve_site(), size=(1400, 900)) as browser:
        browser.expect_ticks(3)  # The sample begins with these.
        plain, masked, lined = (take_picture(browser, style) for style in ("", LABELS, LINES))

assert PAINT in masked and PAINT in lined, "the sample's labels or lines weren't drawn"
struck = sum(mask == PAINT and was != now for mask, was, now in zip(masked, plain, lined))
assert struck == 0, f"lines show through {struck} pixels of the labels"
