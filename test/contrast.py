#!/usr/bin/env -S python3 -B
"""Looks at the page's pixels under forced colors, which a page test can't turn on."""
import contextlib
import pathlib
import sys

from support.chromium import open_browser

PIXELS = (pathlib.Path(__file__).parent / "support/pixels.js").read_text()
HINT = ["Give me a hint", "Spell it out", "Mark it for me"]
faults = []


@contextlib.contextmanager
def open_themed(browser, theme, width=1280, height=900, water="brook"):
    with browser.open_tab(width, height, water, pixel_ratio=2) as tab:
        features = {"forced-colors": "active", "prefers-color-scheme": theme}
        tab.send(
            "Emulation.setEmulatedMedia",
            features=[{"name": name, "value": value} for name, value in features.items()],
        )
        tab.send("Runtime.evaluate", expression=PIXELS)
        tab.settle()
        yield tab


def picture(tab):
    shot = tab.send("Page.captureScreenshot", optimizeForSpeed=True)
    return tab.run("base64 => pixels.keep(base64)", shot["data"])


def check_texts(tab, theme, within):
    shot = picture(tab)
    texts = tab.run_on(within, f"element => pixels.texts({shot}, element)")
    assert texts, f"{within} has no text on screen"
    if unreadable := [text for text, is_readable in texts if not is_readable]:
        faults.append(f"{theme}: can't read {unreadable}")


def check_differs(tab, theme, what, box, earlier, later):
    if tab.run("(...all) => pixels.changed_area(...all)", earlier, later, box) < 20:
        faults.append(f"{theme}: {what} doesn't show")


def shows_the_first_brook(browser, theme):
    with open_themed(browser, theme) as tab:
        tab.click(*HINT, *HINT, "Unroll case C")
        check_texts(tab, theme, ".sheet")
        check_texts(tab, theme, ".letter > p")
        storm = tab.box(".dated-night.grit + g")
        if not tab.run("(...all) => pixels.has_ink(...all)", picture(tab), storm):
            faults.append(f"{theme}: the storm's mark doesn't show")

        # One answer is compared with itself, since two would differ by their names.
        answer, untouched = tab.box("Dr. Quill"), picture(tab)
        tab.click("Dr. Quill")
        pinned = picture(tab)
        tab.click("Col. Brack")
        tab.click("Dr. Quill", event="contextmenu")
        crossed = picture(tab)
        check_differs(tab, theme, "a pin", answer, untouched, pinned)
        check_differs(tab, theme, "a crossing-out", answer, untouched, crossed)
        check_differs(tab, theme, "a pin beside a crossing-out", answer, pinned, crossed)
        tab.press("Case A", "ArrowLeft")
        check_differs(tab, theme, "a lit case", tab.box("[data-case=A] .label"), crossed, picture(tab))


def check_all_texts(tab, theme):
    if not tab.has("dialog"):
        return check_texts(tab, theme, "body")
    check_texts(tab, theme, "dialog")
    ground = tab.run_on("dialog", "dialog => getComputedStyle(dialog).background")
    if ground.startswith("rgba") and "gradient" not in ground:
        faults.append(f"{theme}: the page shows through a dialog")


def shows_every_text(browser, theme, width, height, water):
    """Plays a mystery to its end, in a window that's tall enough for all of it."""
    with open_themed(browser, theme, width, height, water) as tab:
        for opener, closer in [
            ("How to read a case", "Back to the river"),
            ("Other waters", "Cancel"),
            ("Start over", "Cancel"),
        ]:
            tab.click(opener)
            check_all_texts(tab, theme)
            tab.click(closer)

        # A hint is showing, over a tag that has every kind of mark.
        tab.click(*(f".choices:nth-child({row}) .choice" for row in [1, 2, 3]), "Check this tag")
        tab.click(".choice:last-child", event="contextmenu")
        tab.click(".letter button", "Give me a hint")
        assert tab.has(".refused") and tab.has(".crossed-out") and tab.has(".hint")
        check_all_texts(tab, theme)

        tab.run("""async () => {
          while (!document.querySelector(".keeper").textContent.includes("You need no hint")) {
            document.querySelector(".keeper button").click()
            await new Promise(done => setTimeout(done))
          }
        }""")
        for find in range(tab.run("() => document.querySelectorAll('[role=tab]').length")):
            tab.click(f"[role=tab]:nth-of-type({find + 1})", "Check this tag")
            if find == 0:
                check_all_texts(tab, theme)
            tab.click("Back to the river")

        check_all_texts(tab, theme)
        thrower = tab.run_on(".doubted b", "name => name.textContent")
        for button in [f"Accuse {thrower}", "Post it back"]:
            tab.click(button)
            check_all_texts(tab, theme)


def shows_every_mark(browser, theme):
    with open_themed(browser, theme) as tab:

        def check_click(button, what, target=None):
            box, before = tab.box(target or button), picture(tab)
            tab.click(button)
            check_differs(tab, theme, what, box, before, picture(tab))

        check_click("Tanners' Bridge", "that Undo is offered", "Undo")
        check_click("Tuesday 2 July", "a pin on an evening")
        check_click("Undo", "a pin on the sheet", ".pin")
        check_click("Cross out", "which tool is in hand")
        check_click("Monday 1 July", "a crossed-out evening")
        check_click(".letter button", "a doubt", ".letter summary .day")
        check_click("Crystals", "which tag is open")
        tab.click("Other waters")
        check_click("Stream", "which water is chosen")


with open_browser() as browser:
    for theme in ["light", "dark"]:
        shows_the_first_brook(browser, theme)
        shows_every_mark(browser, theme)
        shows_every_text(browser, theme, 1280, 1300, "spate")
        shows_every_text(browser, theme, 390, 2200, "brook")
sys.exit("\n".join(faults) or None)
