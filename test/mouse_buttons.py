#!/usr/bin/env python3
"""Checks that a drag stretches a chain with the left mouse button, and not with the right.

It's a script because a page test can drag only with the left.
"""
from chromium import open_game, skip_without_chromium

# Where the tops of First Seam's leaves are, in a window of 1280 by 720.
LEAF_A, LEAF_B = {"x": 622, "y": 283}, {"x": 960, "y": 283}


def notice_after_drag(tab, button):
    for step, place in [("Pressed", LEAF_A), ("Moved", LEAF_B), ("Released", LEAF_B)]:
        tab.call("Input.dispatchMouseEvent", type="mouse" + step, button=button, **place)
        tab.wait_for_frame()
    return tab.run("document.querySelector('.notice').textContent")


skip_without_chromium()
with open_game() as tab:
    window = {"width": 1280, "height": 720, "deviceScaleFactor": 1, "mobile": False}
    tab.call("Emulation.setDeviceMetricsOverride", **window)
    tab.wait_until("innerWidth == 1280")
    for button, expected in [
        ("right", "Drag from one leaf to another to stretch a chain of ants."),
        ("left", "The chain runs from A east to B. A gives way next, with stiffness 1 against 2."),
    ]:
        notice = notice_after_drag(tab, button)
        assert notice == expected, f"after a drag with the {button} button, it says: {notice}"
