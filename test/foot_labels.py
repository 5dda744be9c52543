#!/usr/bin/env python3
"""Checks that nothing is drawn over the labels at the foot of a full chart.

A page test can't tell what's on top, so this asks Chromium, at points all over each label, as the
sample is scrolled under them and zoomed out.
"""
import json
import tempfile

from helpers.chromium import Browser, serve_site

# Only what takes the pointer is found at a point. The rest is widened to pass under every label.
STYLE = """
#lanes * { pointer-events: auto !important }
#lanes :is(.original, .place, .note) { left: 0 !important; width: 100% !important }
"""

SURVEY = """(() => {
  const chart = document.getElementById("chart"), covered = new Set(), beneath = new Set()
  for (let top = 0; top <= chart.scrollHeight - chart.clientHeight + 7; top += 7) {
    chart.scrollTop = top
    for (const label of document.querySelectorAll(".line span")) {
      const box = label.getBoundingClientRect()
      for (let x = box.left + 3; x < box.right - 3; x += 6) {
        for (let y = box.top + 2; y < box.bottom - 2; y += 3) {
          const [first, ...others] = document.elementsFromPoint(x, y)
          if (first != label) covered.add(label.textContent)
          for (const other of others) other.classList.forEach(name => beneath.add(name))
        }
      }
    }
  }
  const hint = document.querySelector(".hint").getBoundingClientRect()
  const hint_is_clear = [...document.querySelectorAll(".line span")]
    .every(label => label.getBoundingClientRect().top >= hint.bottom)
  return JSON.stringify({ covered: [...covered], beneath: [...beneath], hint_is_clear })
})()"""


def click(browser, label):
    button = f"""[...document.querySelectorAll("button")]
        .find(it => (it.ariaLabel ?? it.textContent) == "{label}")"""
    browser.wait_for(button)
    browser.run(f"{button}.click()")


def check_labels(browser):
    found = json.loads(browser.run(SURVEY))
    assert found["covered"] == [], f"something is drawn over {found['covered']}"
    assert {"original", "bar", "note"} <= set(found["beneath"]), "nothing ran under the labels"
    assert found["hint_is_clear"], "the hint can't be scrolled clear of the labels"


with tempfile.TemporaryDirectory(ignore_cleanup_errors=True) as profile:
    with Browser(profile, serve_site(), size=(1280, 600)) as browser:
        browser.expect_ticks(3)
        for label in ("Calendar", "Today, as the status date", "Fit"):
            click(browser, label)
        browser.set_style(STYLE)
        browser.wait_for("document.querySelectorAll('.line span').length == 3")
        check_labels(browser)

        # Zoomed right out, a day is one pixel wide, and today is close to the finish.
        for _ in range(12):
            click(browser, "Zoom out")
        browser.wait_for("document.querySelector('.line.raised')")
        check_labels(browser)
