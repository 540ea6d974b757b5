#!/usr/bin/env python3
"""Plays the example's map as a browser would, and compares each day with the beliefs report."""
import os
import re
import subprocess
from pathlib import Path
from xml.etree import ElementTree

EMPIRE = Path(__file__).resolve().parent.parent / "examples" / "salt.empire"
SVG = "{http://www.w3.org/2000/svg}"
COLORS = {"Salt Tax": "#e9ae4f", "Salt Relief": "#8dbb84", "Salt Repeal": "#a195d0"}
TOWNS = re.findall(r"^town ([^,]+)", EMPIRE.read_text(), re.MULTILINE)


def orders(command, *arguments):
    words = [os.environ["PROGRAM"], command, EMPIRE, *arguments, "--about", "Salt Tax"]
    return subprocess.run(words, check=True, capture_output=True, encoding="utf-8").stdout


def visible(element, time):
    """Yields the elements that are displayed at a fraction of the loop."""
    animation = element.find(SVG + "animate")
    if animation is not None:
        frames = zip(animation.get("keyTimes").split(";"), animation.get("values").split(";"))
        if [value for start, value in frames if float(start) <= time][-1] == "none":
            return
    yield element
    for child in element:
        yield from visible(child, time)


def shown_day(elements):
    [day] = [e.text[4:] for e in elements if re.fullmatch(r"Day \d+", e.text or "")]
    return int(day)


def shown_fills(elements):
    fills = {town: [] for town in TOWNS}
    for group in elements:
        for use in group.findall(SVG + "use"):
            if found := re.fullmatch(r"#district(\d+)", use.get("href")):
                fills[TOWNS[int(found[1])]].append(group.get("fill"))
    return fills


def reported_fills(day):
    fills = {town: [] for town in TOWNS}
    entry = r"    (.+) goes by (Salt \w+).*\n((?:      .*\n)*)"
    for town, decree, clauses in re.findall(entry, orders("beliefs", str(day))):
        fills[town] = [COLORS[decree]] + (["url(#garbled)"] if "garbled" in clauses else [])
    return fills


picture = ElementTree.fromstring(orders("map"))

# A browser ignores an animation whose times are out of order or don't match its values.
for animation in picture.iterfind(".//*[@keyTimes]"):
    times = [float(time) for time in animation.get("keyTimes").split(";")]
    assert times == sorted(times) and times[0] == 0 and times[-1] <= 1, times
    assert len(times) == len(animation.get("values").split(";"))

reports = {}
for step in range(300):
    elements = list(visible(picture, step / 300))
    day = shown_day(elements)
    if day not in reports:
        reports[day] = reported_fills(day)
    assert shown_fills(elements) == reports[day], f"the map is wrong on day {day}"

assert list(reports) == list(range(2, 101)), "the days don't all go by in order"
