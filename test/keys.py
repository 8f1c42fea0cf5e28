#!/usr/bin/env -S python3 -B
"""A stroke goes by when its key really went down and came up. Each test yields what it found."""
from support.chromium import key, run


def first_strokes(browser):
    for slowed in [1, 4]:
        with browser.open_page(slowed=slowed) as page:
            page.perform(key("f", 0) + key("j", 25))
            yield f"a flam, slowed {slowed} times", page.sheet(), ("l R", ["Flam"])
        with browser.open_page(slowed=slowed) as page:
            page.perform([event for i, letter in enumerate("jfjj") for event in key(letter, 250 * i)])
            yield f"a paradiddle, slowed {slowed} times", page.sheet(), ("R L R R", ["Paradiddle"])


def flams_after_clear_and_undo(browser):
    def flams(count):
        return [event for i in range(count) for event in key("f", 500 * i) + key("j", 500 * i + 30)]

    with browser.open_page(slowed=4) as page:
        page.perform(key("j"))
        page.click("Clear")
        page.perform(flams(20))
        yield "twenty", page.texts(".earned"), ["Right lead × 20"]
        page.click("Clear")
        page.click("Undo")
        page.perform(flams(1))
        yield "one more", page.texts(".earned"), ["Right lead × 21"]


run(first_strokes, flams_after_clear_and_undo)
