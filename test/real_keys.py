#!/usr/bin/env -S python3 -B
"""A stroke goes by when its key really went down and came up. Each test yields what it found."""
import random

from support.chromium import key, run

# Each is the presses for a figure, as (key, time, hold), and how README.md says that it's written.
# They're all within 5 ms of being written otherwise.
FIGURES = [
    ([("f", 0, 155)], "L"),
    ([("j", 0, 165)], "R R"),
    ([("f", 0, 299)], "L L"),
    ([("j", 0, 309)], "Rz"),
    ([("f", 0, 70), ("j", 40, 70)], "l R"),
    ([("j", 0, 70), ("f", 50, 70)], "R L"),
]


def first_strokes(browser):
    for slowed in [1, 4]:
        with browser.open_page(slowed=slowed) as page:
            page.perform(key("f", 0) + key("j", 25))
            yield f"a flam, slowed {slowed} times", page.sheet(), ("l R", ["Flam"])
        with browser.open_page(slowed=slowed) as page:
            page.perform([event for i, letter in enumerate("jfjj") for event in key(letter, 250 * i)])
            yield f"a paradiddle, slowed {slowed} times", page.sheet(), ("R L R R", ["Paradiddle"])


def flams_after_clear_and_undo(browser):
    def flams(count):
        return [event for i in range(count) for event in key("f", 500 * i) + key("j", 500 * i + 30)]

    with browser.open_page(slowed=4) as page:
        page.perform(key("j"))
        page.click("Clear")
        page.perform(flams(20))
        yield "twenty", page.texts(".earned"), ["Right lead × 20"]
        page.click("Clear")
        page.click("Undo")
        page.perform(flams(1))
        yield "one more", page.texts(".earned"), ["Right lead × 21"]


def any_focus_on_a_busy_page(browser):
    draw = random.Random(1)
    for focus in ["body", "header button", "header input", ".placement input", ".lines", ".coach a",
                  ".book button", ".offer button", ".stand"]:
        figures = draw.sample(FIGURES, len(FIGURES))
        with browser.open_page() as page:
            if focus == ".stand":
                page.click("Drill right lead: Flam")
            page.evaluate(f"document.querySelector('{focus}').focus()")
            assert page.evaluate(f"document.activeElement.matches('{focus}')")
            page.keep_busy()
            page.perform([event for i, (presses, _) in enumerate(figures) for letter, at, held in presses
                          for event in key(letter, 450 * i + at, held)])
            yield f"with the focus on {focus}", page.sheet()[0], " ".join(text for _, text in figures)


run(first_strokes, flams_after_clear_and_undo, any_focus_on_a_busy_page)
