#!/usr/bin/env -S python3 -B
"""Looks at the page's pixels under forced colors, which a page test can't turn on."""
import contextlib
import pathlib
import sys

from support.chromium import open_browser

PIXELS = (pathlib.Path(__file__).parent / "support/pixels.js").read_text()
HINT = ["Give me a hint", "Spell it out", "Mark it for me"]
faults = []


@contextlib.contextmanager
def open_themed(browser, theme, width=1280, height=900, water="brook"):
    with browser.open_tab(width, height, water, pixel_ratio=2) as tab:
        features = {"forced-colors": "active", "prefers-color-scheme": theme}
        tab.send(
            "Emulation.setEmulatedMedia",
            features=[{"name": name, "value": value} for name, value in features.items()],
        )
        tab.send("Runtime.evaluate", expression=PIXELS)
        tab.settle()
        yield tab


def picture(tab):
    shot = tab.send("Page.captureScreenshot", optimizeForSpeed=True)
    return tab.run("base64 => pixels.keep(base64)", shot["data"])


def check_texts(tab, theme, within):
    shot = picture(tab)
    texts = tab.run_on(within, f"element => pixels.texts({shot}, element)")
    assert texts, f"{within} has no text on screen"
    if unreadable := [text for text, is_readable in texts if not is_readable]:
        faults.append(f"{theme}: can't read {unreadable}")


def check_differs(tab, theme, what, box, earlier, later):
    if tab.run("(...all) => pixels.changed_area(...all)", earlier, later, box) < 20:
        faults.append(f"{theme}: {what} doesn't show")


def shows_the_first_brook(browser, theme):
    with open_themed(browser, theme) as tab:
        tab.click(*HINT, *HINT, "Unroll case C")
        check_texts(tab, theme, ".sheet")
        check_texts(tab, theme, ".letter > p")
        storm = tab.box(".dated-night.grit + g")
        if not tab.run("(...all) => pixels.has_ink(...all)", picture(tab), storm):
            faults.append(f"{theme}: the storm's mark doesn't show")

        # One answer is compared with itself, since two would differ by their names.
        answer, untouched = tab.box("Dr. Quill"), picture(tab)
        tab.click("Dr. Quill")
        pinned = picture(tab)
        tab.click("Col. Brack")
        tab.click("Dr. Quill", event="contextmenu")
        crossed = picture(tab)
        check_differs(tab, theme, "a pin", answer, untouched, pinned)
        check_differs(tab, theme, "a crossing-out", answer, untouched, crossed)
        check_differs(tab, theme, "a pin beside a crossing-out", answer, pinned, crossed)
        tab.press("Case A", "ArrowLeft")
        check_differs(tab, theme, "a lit case", tab.box("[data-case=A] .label"), crossed, picture(tab))


with open_browser() as browser:
    for theme in ["light", "dark"]:
        shows_the_first_brook(browser, theme)
sys.exit("\n".join(faults) or None)
