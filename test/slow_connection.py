#!/usr/bin/env python3
"""Moves Discussion's slider in Chromium, with every request taking 600 ms longer."""
import tempfile, time
from built_server import serving
from chromium import open_tab
from classroom import Classroom

SLIDER = "input[type=range]"


def drag(tab, numbers):
    box = tab.box(SLIDER)
    places = [(box["x"] + 8 + (box["width"] - 16) * (it - 1) / 29, box["y"] + box["height"] / 2) for it in numbers]
    tab.mouse("Pressed", *places[0], button="left", clickCount=1)
    for place in places:
        tab.mouse("Moved", *place, button="left")
    # A hand often leaves the slider before it lets go.
    tab.mouse("Released", places[-1][0], places[-1][1] + 80, button="left", clickCount=1)


def hold_left(tab, count):
    tab.run(f"document.querySelector('{SLIDER}').focus()")
    key = {"key": "ArrowLeft", "windowsVirtualKeyCode": 37}
    for number in range(count):
        tab.send("Input.dispatchKeyEvent", type="rawKeyDown", autoRepeat=number > 0, **key)
    tab.send("Input.dispatchKeyEvent", type="keyUp", **key)


def check(server_log, tab):
    room = Classroom(server_log)
    teacher, class_id = room.teacher, room.id
    for number in range(1, 31):
        room.enroll(f"s{number:02}", [(1, number * 6)])

    def expect_saved(number, safe_page):
        began = time.monotonic()
        tab.click(".sections a[href$='/students']")
        tab.wait_to_see("Pace needed")
        took = time.monotonic() - began
        print(f"Students took {took:.1f} s")
        assert took < 5
        tab.visit(teacher, f"/teach/{class_id}")
        tab.wait_to_see(f"Wait for {number} of 30 students")
        tab.wait_to_see(f"Through page {safe_page}\n")

    tab.visit(teacher, f"/teach/{class_id}")
    tab.send("Network.emulateNetworkConditions", offline=False, latency=600, downloadThroughput=-1, uploadThroughput=-1)
    down_and_back = [*range(30, 1, -1), *range(1, 31)]
    drag(tab, [*down_and_back, *down_and_back, 20])
    expect_saved(20, 66)
    hold_left(tab, 1)
    expect_saved(19, 72)
    hold_left(tab, 17)
    expect_saved(2, 174)


with tempfile.TemporaryDirectory() as folder, serving(folder) as server_log, open_tab() as tab:
    check(server_log, tab)
