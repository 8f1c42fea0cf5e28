#!/usr/bin/env -S python3 -B
"""Whichever control comes under the second half of a double click, it ignores that. The test yields what it found."""
from support.chromium import click, key, run, tap

CONTROLS = "'.controls :is(button, input), .drum, .pad, .placement input, .stand :is(button, h2), .paper button'"

STATE = """[
  ...[...document.querySelectorAll('input')].map(it => it.value),
  ...[...document.querySelectorAll('.paper header, .stand hgroup, dialog, [data-kind]')].map(it => it.textContent),
  document.querySelector('[aria-pressed]').ariaPressed,
  document.activeElement.id,
  getSelection().toString(),
]"""

PLACES = f"""[...document.querySelectorAll({CONTROLS})].map(control => {{
  const box = control.getBoundingClientRect()
  return [control.ariaLabel ?? control.textContent, box.x + box.width * 0.6, box.y + box.height / 2]
}})"""

# Scrolls one of the Paradiddle's Drill buttons to this height, and gives the nearest point that's on it.
BRING_BUTTON = """((x, y) => {
  const lead = x < innerWidth / 2 ? 'right' : 'left'
  const box = document.querySelector(`[aria-label="Drill ${lead} lead: Paradiddle"]`).getBoundingClientRect()
  scrollBy(0, box.y + box.height / 2 - y)
  return [Math.min(Math.max(x, box.left + 4), box.right - 4), y]
})"""

IS_UNDER = f"((i, x, y) => document.querySelectorAll({CONTROLS})[i].contains(document.elementFromPoint(x, y)))"


def every_control(browser):
    for has_touch in [False, True]:
        def press(point, at=0, count=1):
            return tap(point, at) if has_touch else click(point, at, count)

        with browser.open_page(390, 900, has_touch=has_touch) as page:
            page.perform(key("j"))
            page.perform(press(page.middle_of("Drill right lead: Paradiddle")))
            for i, (name, x, y) in enumerate(page.evaluate(PLACES)):
                states = []
                for presses in [1, 2]:
                    point = page.evaluate(f"{BRING_BUTTON}({x}, {y})")
                    page.settle()

                    # This waits until the last double click is over.
                    page.perform([event for n in range(presses) for event in press(point, 600 + 150 * n, n + 1)])
                    states.append(page.evaluate(STATE))
                case = f"{'a tap' if has_touch else 'a click'} over {name}"
                yield case, states[1], states[0]
                yield f"whether it was {case}", page.evaluate(f"{IS_UNDER}({i}, ...{point})"), True


run(every_control)
