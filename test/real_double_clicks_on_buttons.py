#!/usr/bin/env -S python3 -B
"""A double click on a button that moves the page or goes away plays no stroke. Each test yields what it found."""
from support.chromium import click, run, tap


def double_click(page, label):
    point = page.middle_of(label)
    page.perform(click(point) + click(point, at=150, count=2))


def double_tap(page, point):
    page.perform(tap(point) + tap(point, at=150))


def shown(page):
    return page.texts(".paper h2, .paper .count, .stand h2")


def play_buttons(browser):
    with browser.open_page() as page:
        titles = page.texts(".book h3")
    yield "how many", len(titles), 16
    for title in titles:
        with browser.open_page() as page:
            page.click("rudiments")
            double_click(page, f"Hear the {title}")
            yield title, shown(page), [f"Hear it: {title}"]
            if shown(page) == [f"Hear it: {title}"]:
                page.click("Stop")
                yield f"after the {title}", shown(page), ["Your sticking", "0 notes"]


def drill_button(browser):
    for is_busy in [False, True]:
        with browser.open_page() as page:
            page.click("rudiments")
            if is_busy:
                page.keep_busy()
            double_click(page, "Drill right lead: Double paradiddle")
            yield f"busy: {is_busy}", shown(page), ["Double paradiddle", "Your sticking", "0 notes"]


def stop_and_close_on_a_phone(browser):
    for button, is_busy in [("Stop", False), ("Stop", True), ("Close", False)]:
        with browser.open_page(568, 320, has_touch=True) as page:
            page.perform(tap(page.middle_of("Drill right lead: Paradiddle")))
            page.wait_for(f"document.querySelector('.stand')?.textContent.includes('{button}')")
            page.settle()
            if is_busy:
                page.keep_busy()
            double_tap(page, page.middle_of(button))
            yield f"{button}, busy: {is_busy}", shown(page), ["Your sticking", "0 notes"]


def key_chooser(browser):
    with browser.open_page() as page:
        drum = [page.middle_of("FLeft")[0] + 60, 200]
        double_click(page, "Keys")
        yield "opening it", len(page.texts("dialog")), 1
        page.perform(click(drum) + click(drum, at=150, count=2))
        yield "its backdrop", (page.texts("dialog"), page.sheet()), ([], ("", []))
        page.perform(click(drum, at=600))
        yield "the drum behind that", page.sheet(), ("L", [])


def quick_taps_on_a_pad(browser):
    with browser.open_page(568, 320, has_touch=True) as page:
        double_tap(page, page.middle_of("FLeft"))
        yield "the left", page.sheet(), ("L L", [])


run(play_buttons, drill_button, stop_and_close_on_a_phone, key_chooser, quick_taps_on_a_pad)
