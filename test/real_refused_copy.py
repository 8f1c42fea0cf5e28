#!/usr/bin/env -S python3 -B
"""If the browser refuses to copy, the page says so. A page test's browser never refuses."""
from support.chromium import key, run

REFUSE = "navigator.clipboard.writeText = () => Promise.reject(new DOMException('', 'NotAllowedError'))"


def refused_copy(browser):
    with browser.open_page() as page:
        page.evaluate(REFUSE)
        page.perform(key("j"))
        page.click("Copy")
        page.wait_for("!!document.querySelector('[data-kind]')")
        yield "the toast and its button", page.texts("[data-kind]"), ["This browser wouldn't copy it.×"]
        yield "the sheet", page.sheet(), ("R", [])


run(refused_copy)
