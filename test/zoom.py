#!/usr/bin/env -S python3 -B
"""Drags cases on a page that's been pinched larger, which a page test can't keep so."""
from support.chromium import open_browser


def pinch(tab, zoom):
    tab.send("Emulation.setPageScaleFactor", pageScaleFactor=zoom)
    tab.settle()
    assert abs(tab.run("() => visualViewport.scale") - zoom) < 0.01


def screen_size(tab):
    return tab.run("() => [visualViewport.width, visualViewport.height]")


def begins_on(tab, case):
    """The day in July."""
    return int(tab.run_on(f"Case {case}", "handle => handle.ariaValueNow")) + 1


def ring_width(tab):
    return tab.box(".dated-night")[2]


def grip(tab, case):
    """A point on screen, near the case's tail."""
    x, y, _, height = tab.box(f"Case {case}")
    point = max(x, 0, tab.box(".scroller")[0]) + 10, y + height / 2
    assert all(0 < at < most for at, most in zip(point, screen_size(tab))), "it's off the screen"
    return point


def drag(tab, case, rings, up=0):
    x, y = grip(tab, case)
    across = rings * ring_width(tab)
    tab.touch("touchStart", {1: (x, y)})
    for step in range(1, 9):
        tab.touch("touchMove", {1: (x + across * step / 8, y - up * step / 8)})
    tab.touch("touchEnd", {})


def expect(found, expected, *context):
    assert found == expected, f"found {found}, and expected {expected} {context}"


def drags_on_a_phone(browser):
    with browser.open_tab(390, 844, "river", 35, is_touch=True) as tab:
        tab.click("Unroll case A")
        pinch(tab, 1.8)
        x, _, width, _ = tab.box("Case A")
        assert x + width > screen_size(tab)[0], "the case should run off the screen"
        drag(tab, "A", 1)
        expect(begins_on(tab, "A"), 2)
        assert tab.has("[data-case=A].dated")
        drag(tab, "A", 0, up=20)
        expect(begins_on(tab, "A"), 2)
        for _ in range(3):
            tab.press("Case A", "ArrowRight")
        drag(tab, "A", -1)
        expect(begins_on(tab, "A"), 4)
        tab.click("Undo")
        expect(begins_on(tab, "A"), 5)


def drags_on_a_tablet(browser):
    with browser.open_tab(820, 1180, "river", 35, is_touch=True) as tab:
        tab.click("Unroll case A")
        pinch(tab, 2.2)
        drag(tab, "A", 7)
        expect(begins_on(tab, "A"), 8)


with open_browser() as browser:
    drags_on_a_phone(browser)
    drags_on_a_tablet(browser)
