#!/usr/bin/env python3
"""Checks that the last changes outlast a browser that's killed.

A page test can't kill its browser, so this drives Chromium through its debugging pipe.
"""
import tempfile
import time

from helpers.chromium import TICK_NEXT, Browser, serve_site

address = serve_site()

with tempfile.TemporaryDirectory(ignore_cleanup_errors=True) as profile:
    with Browser(profile, address) as browser:
        # The sample begins with three. Chromium puts off its writes once there have been a few.
        for count in range(3, 11):
            browser.expect_ticks(count)
            browser.run(TICK_NEXT)
            time.sleep(1)
        time.sleep(8)

    with Browser(profile, address) as browser:
        browser.expect_ticks(11)
