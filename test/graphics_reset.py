#!/usr/bin/env python3
"""Resets Chromium's graphics under the built page, and checks that the whole picture comes back.

It's a script because a page test has no step that makes the browser lose a 2D canvas.
"""
import json
from chromium import open_game, skip_without_chromium

# Only an accelerated canvas is lost, so these ask for a GPU that's drawn in software. With reduced
# motion, nothing in the picture moves by itself. With stencil buffers, a new GPU process now and
# then shades the edges of the very same drawing a little differently, so they're left out.
FLAGS = """--enable-gpu --use-gl=angle --use-angle=swiftshader --ignore-gpu-blocklist
  --enable-unsafe-swiftshader --enable-gpu-rasterization --force-prefers-reduced-motion
  --avoid_stencil_buffers""".split()


def picture(tab):
    """The stage's pixels and the page's words, three frames from now on any machine."""
    for _ in range(3):
        tab.wait_for_frame()
    box = json.loads(tab.run("JSON.stringify(branch.getBoundingClientRect())"))
    pixels = tab.call("Page.captureScreenshot", clip={**box, "scale": 1})["data"]
    return pixels, tab.run("document.body.innerText")


def reset_graphics(tab):
    tab.run("""window.unrestored = new Set(document.querySelectorAll("canvas"))
      addEventListener("contextrestored", event => unrestored.delete(event.target), true)""")
    tab.call("Browser.crashGpuProcess")
    tab.wait_until("unrestored.size == 0")


def check_a_held_chain():
    with open_game(FLAGS) as tab:
        tab.press("ArrowRight", "h")
        tab.wait_until("document.querySelectorAll('.supplies b')[3].textContent == '1'")
        before = picture(tab)
        reset_graphics(tab)
        assert picture(tab) == before, "First Seam isn't as it was before the reset"


def check_later_canvases():
    """A wild branch gets new canvases, and they can be lost more than once."""
    with open_game(FLAGS) as tab:
        tab.run("location.hash = 'small-5'")
        tab.wait_until("document.querySelector('#branch')?.ariaLabel.includes('D:')")
        before = picture(tab)
        for count in [1, 2]:
            reset_graphics(tab)
            assert picture(tab) == before, f"Small 5 isn't as it was, after reset {count}"


def check_each_canvas_alone():
    """A browser that's short of memory may take any one canvas, and not the others."""
    with open_game(FLAGS) as tab:
        before = picture(tab)
        for number in range(tab.run("document.querySelectorAll('canvas').length")):
            tab.run(f"""window.wiped = document.querySelectorAll("canvas")[{number}]
              wiped.getContext("2d").reset()
              wiped.dispatchEvent(new Event("contextrestored"))""")
            assert picture(tab) == before, f"canvas {number} wasn't painted again"


skip_without_chromium()
check_a_held_chain()
check_later_canvases()
check_each_canvas_alone()
