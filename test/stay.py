#!/usr/bin/env python3
"""Checks that someone who's asked before a reload, and stays, still has their unsaved work.

A page test always agrees to leave, and only pretends that storage is full. This really fills it.
"""
import json
import pathlib
import tempfile

from helpers.chromium import TICK_NEXT, Browser, poll, serve_site

FILL_STORAGE = """
for (let power = 22; power >= 0; power--) {
  try { localStorage.setItem(power, "x".repeat(2 ** power)) } catch {}
}
"""
NAME = "document.querySelector('[aria-label=\"Project name\"]')"


def is_asked(browser, method):
    """Tries to reload or close the page, and stays if the browser asks."""
    browser.send(method)
    ends = ("Page.javascriptDialogOpening", "Page.loadEventFired", "Inspector.detached")
    while (event := browser.next_message().get("method")) not in ends:
        pass
    if event == ends[0]:
        browser.call("Page.handleJavaScriptDialog", accept=False)
    return event == ends[0]


def save_from_warning(browser, folder):
    browser.call("Page.setDownloadBehavior", behavior="allow", downloadPath=folder)
    browser.run("""[...document.querySelectorAll('.toast button')]
        .find(button => button.textContent == 'Save to a file').click()""")
    files = poll(lambda: [it for it in pathlib.Path(folder).glob("*.json") if it.stat().st_size],
                 lambda: "the warning's button gave no file")
    return json.loads(files[0].read_bytes())


with tempfile.TemporaryDirectory(ignore_cleanup_errors=True) as folder:
    with Browser(f"{folder}/profile", serve_site()) as browser:
        browser.expect_ticks(3)  # The sample begins with these.
        browser.call("Page.enable")
        browser.run(TICK_NEXT)
        browser.expect_ticks(4)
        browser.run(FILL_STORAGE)

        browser.run(f"{NAME}.focus(); {NAME}.select()")
        browser.call("Input.insertText", text="A name that's longer than the sample's")
        assert is_asked(browser, "Page.reload"), "a name that was being typed was lost unasked"
        browser.run(TICK_NEXT)
        assert is_asked(browser, "Page.close"), "a tick was lost unasked"
        browser.expect_ticks(5)
        project = save_from_warning(browser, folder)
        assert project["name"] == "A name that's longer than the sample's"
        assert json.dumps(project["plan"]).count('"finished": {') == 5

        browser.run("localStorage.removeItem(22)")
        browser.run(TICK_NEXT)
        assert not is_asked(browser, "Page.reload"), "the browser asked though all was saved"
        browser.expect_ticks(6)
        assert browser.run(f"{NAME}.value") == project["name"]
