#!/usr/bin/env -S python3 -B
"""Drags cases on a page that's been pinched larger, which a page test can't keep so."""
import itertools
import random

from support.chromium import open_browser


def pinch(tab, zoom):
    tab.send("Emulation.setPageScaleFactor", pageScaleFactor=zoom)
    tab.settle()
    assert abs(tab.run("() => visualViewport.scale") - zoom) < 0.01


def screen_size(tab):
    return tab.run("() => [visualViewport.width, visualViewport.height]")


def begins_on(tab, case):
    """The day in July."""
    return int(tab.run_on(f"Case {case}", "handle => handle.ariaValueNow")) + 1


def ring_width(tab):
    return tab.box(".dated-night")[2]


def grip(tab, case):
    """A point on screen, near the case's tail."""
    x, y, _, height = tab.box(f"Case {case}")
    point = max(x, 0, tab.box(".scroller")[0]) + 10, y + height / 2
    assert all(0 < at < most for at, most in zip(point, screen_size(tab))), "it's off the screen"
    return point


def drag(tab, case, rings, up=0):
    x, y = grip(tab, case)
    across = rings * ring_width(tab)
    tab.touch("touchStart", {1: (x, y)})
    for step in range(1, 9):
        tab.touch("touchMove", {1: (x + across * step / 8, y - up * step / 8)})
    tab.touch("touchEnd", {})


def expect(found, expected, *context):
    assert found == expected, f"found {found}, and expected {expected} {context}"


def drags_on_a_phone(browser):
    with browser.open_tab(390, 844, "river", 35, is_touch=True) as tab:
        tab.click("Unroll case A")
        pinch(tab, 1.8)
        x, _, width, _ = tab.box("Case A")
        assert x + width > screen_size(tab)[0], "the case should run off the screen"
        drag(tab, "A", 1)
        expect(begins_on(tab, "A"), 2)
        assert tab.has("[data-case=A].dated")
        drag(tab, "A", 0, up=20)
        expect(begins_on(tab, "A"), 2)
        for _ in range(3):
            tab.press("Case A", "ArrowRight")
        drag(tab, "A", -1)
        expect(begins_on(tab, "A"), 4)
        tab.click("Undo")
        expect(begins_on(tab, "A"), 5)


def drags_on_a_tablet(browser):
    with browser.open_tab(820, 1180, "river", 35, is_touch=True) as tab:
        tab.click("Unroll case A")
        pinch(tab, 2.2)
        drag(tab, "A", 7)
        expect(begins_on(tab, "A"), 8)


def bring_on_screen(tab, case):
    tab.run_on(f"Case {case}", "handle => handle.scrollIntoView({ block: 'center', inline: 'start' })")
    tab.settle()


def lands_where_the_finger_took_it(browser):
    """The finger wanders anywhere on the screen, and only where it's lifted counts."""
    draw = random.Random(1)
    windows = [(320, 568), (390, 844), (820, 1180), (1366, 768)]
    for window, zoom in itertools.product(windows, [1, 1.3, 2.2, 4]):
        water = draw.choice(["brook", "stream", "river", "spate"])
        with browser.open_tab(*window, water, is_touch=True) as tab:
            tab.click("Unroll case A", "Unroll case B")
            pinch(tab, zoom)
            (width, height), ring = screen_size(tab), ring_width(tab)
            for case in "ABAB":
                bring_on_screen(tab, case)
                (x, y), first = grip(tab, case), begins_on(tab, case)
                last = int(tab.run_on(f"Case {case}", "handle => handle.ariaValueMax")) + 1
                rings = draw.choice([n for n in range(-28, 28) if 0 < x + n * ring < width])
                wandering = [(draw.uniform(0, width), draw.uniform(0, height)) for _ in range(3)]
                tab.touch("touchStart", {1: (x, y)})
                for point in [*wandering, (x + rings * ring, draw.uniform(0, height))]:
                    tab.touch("touchMove", {1: point})
                tab.touch("touchEnd", {})
                context = window, zoom, water, case
                expect(begins_on(tab, case), min(max(first + rings, 1), last), *context)

                # Once the finger is lifted, the case is brought back into sight.
                left, _, length, _ = tab.box(f"Case {case}")
                assert left < width and left + length > 0, context


def ignores_a_pan_by_another_finger(browser):
    """Letting go of one case brings it into sight, while the other is still held."""
    with browser.open_tab(820, 1180, "river", 35, is_touch=True) as tab:
        tab.click("Unroll case A", "Unroll case B")
        pinch(tab, 2.2)
        (ax, ay), (bx, by), ring = grip(tab, "A"), grip(tab, "B"), ring_width(tab)
        tab.touch("touchStart", {1: (ax, ay), 2: (bx, by)})
        tab.touch("touchMove", {1: (ax + ring, ay), 2: (bx + 7 * ring, by)})
        expect(tab.run("() => visualViewport.offsetLeft"), 0)
        tab.touch("touchEnd", {2: (bx + 7 * ring, by)})
        assert tab.run("() => visualViewport.offsetLeft") > ring, "the page should have panned"
        tab.touch("touchMove", {1: (ax + 2 * ring, ay)})
        tab.touch("touchEnd", {})
        expect((begins_on(tab, "A"), begins_on(tab, "B")), (3, 8))


with open_browser() as browser:
    lands_where_the_finger_took_it(browser)
    ignores_a_pan_by_another_finger(browser)
    drags_on_a_phone(browser)
    drags_on_a_tablet(browser)
