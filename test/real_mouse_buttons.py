#!/usr/bin/env -S python3 -B
"""Only the mouse's left button plays. The test yields what it found."""
from support.chromium import click, run


def drum_and_pads(browser):
    with browser.open_page() as page:
        left_pad, right_pad = page.middle_of("FLeft"), page.middle_of("JRight")
        places = [[left_pad[0] + 60, 200], left_pad, right_pad]
        for button, written in [("right", ""), ("middle", ""), ("left", "L L R")]:
            for place in places:
                page.perform(click(place, button=button))
            yield f"the {button} button", page.sheet()[0], written


run(drum_and_pads)
