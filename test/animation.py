#!/usr/bin/env python3
"""Plays maps as a browser would, and compares each sheet on each day with the reports."""
import functools
import math
import os
import random
import re
import subprocess
from pathlib import Path
from xml.etree import ElementTree

SALT = Path(__file__).resolve().parent.parent / "examples" / "salt.empire"
SVG = "{http://www.w3.org/2000/svg}"
PALETTE = ["#e9ae4f", "#8dbb84", "#a195d0"]
UNHEARD = "#ece2c6"

# Each sheet's decrees, oldest first.
TAX = ["Salt Tax", "Salt Relief", "Salt Repeal"]
MUSTER = ["The Muster", "The Stand-Down"]

# The second matter is over before the first is, and before the third begins. Each has a garble.
STAGGERED = """\
empire Staggered, garbles 0%
town Aurel
town Ford, garbles 100%
town Port
town Isle
road Aurel - Ford, takes 1 day
road Ford - Port, takes 1 day
road Aurel - Port, takes 5 days
courier Post, rides Aurel - Ford - Port, every day
courier Barge, sails Aurel - Port, every 10 days, from day 3
decree Tax, from Aurel, on day 3
  rate: Send 3 eels.
decree Repeal, from Port, on day 25, cancels Tax
  debtors: Debtors are freed.
decree Muster, from Port, on day 6
  men: Send ten men.
decree Feast, from Aurel, on day 40
  bells: Bells shall ring.
"""
STAGES = [["Tax", "Repeal"], ["Muster"], ["Feast"]]


def visible(element, time):
    """Yields the elements that are displayed at a fraction of the loop. If time is None, it yields
    those that a viewer displays if it can't animate."""
    animation = element.find(SVG + "animate")
    display = element.get("display")
    if animation is not None and time is not None:
        display = [value for start, value in keyframes(animation) if start <= time][-1]
    if display == "none":
        return
    yield element
    for child in element:
        yield from visible(child, time)


@functools.cache
def keyframes(animation):
    times = map(float, animation.get("keyTimes").split(";"))
    return list(zip(times, animation.get("values").split(";")))


def sheets_of(picture, matters):
    # A browser ignores an animation whose times are out of order or don't match its values.
    for animation in picture.iterfind(".//*[@keyTimes]"):
        times = [float(time) for time in animation.get("keyTimes").split(";")]
        assert times == sorted(times) and times[0] == 0 and times[-1] <= 1, times
        assert len(times) == len(animation.get("values").split(";"))

    durations = {animation.get("dur") for animation in picture.iterfind(".//*[@keyTimes]")}
    assert len(durations) <= 1, f"the parts drift apart: {durations}"

    sheets = picture.findall(SVG + "g[@transform]")
    for sheet in sheets:
        # A browser puts a copy of the date inside each sheet's `use`.
        sheet.find(SVG + "use[@href='#date']").append(picture.find(".//*[@id='date']"))
    headings = [sheet[1].text for sheet in sheets]
    assert headings == [f"Who has heard what of {names[0]}" for names in matters], headings
    tops = [float(re.search(r",([\d.]+)\)", sheet.get("transform"))[1]) for sheet in sheets]
    bottoms = tops[1:] + [float(picture.get("viewBox").split()[3])]
    for sheet, top, bottom in zip(sheets, tops, bottoms):
        height = float(re.search(r",([\d.]+)\)", sheet[-2].get("transform"))[1])
        assert top + height < bottom, "a map is covered by the next, or is off the page"
    return sheets


def shown_day(elements):
    [day] = [e.text[4:] for e in elements if re.fullmatch(r"Day \d+", e.text or "")]
    return int(day)


def shown_fills(elements, towns):
    fills = {town: [] for town in towns}
    for group in elements:
        for use in group.findall(SVG + "use"):
            if found := re.fullmatch(r"#district(\d+)", use.get("href")):
                fills[towns[int(found[1])]].append(group.get("fill"))
    return fills


def timeline_fills(sheet, time):
    """Returns the fills of the bars that the timeline's cursor crosses, in each town's row."""
    sidebar = sheet[-1]
    [cursor] = sidebar.iter(SVG + "animateTransform")
    stops = [(start, float(point.split(",")[0])) for start, point in keyframes(cursor)]
    (start, left), (end, right) = next(pair for pair in zip(stops, stops[1:]) if time < pair[1][0])
    x = min(left + (right - left) * (time - start) / (end - start), stops[-1][1] - 0.5)

    fills = {}
    for part in sidebar:
        if part.tag == SVG + "text":
            label = part.text
        elif part.get("fill") == UNHEARD:
            fills[label] = []
        elif part.get("fill") and (bar := part.find(SVG + "rect")) is not None:
            if 0 <= x - float(bar.get("x")) < float(bar.get("width")):
                fills[label].append(part.get("fill"))
    return fills


def reported_fills(report, names, towns):
    fills = {town: [] for town in towns}
    entry = r"    (.+) goes by ([^(,.]+).*\n((?:      .*\n)*)"
    for town, decree, clauses in re.findall(entry, report):
        if decree.strip() in names:
            hatching = ["url(#garbled)"] if "garbled" in clauses else []
            fills[town] = [PALETTE[names.index(decree.strip())]] + hatching
    return fills


def run(*arguments):
    words = [os.environ["PROGRAM"], *arguments]
    return subprocess.run(words, check=True, capture_output=True, encoding="utf-8").stdout


def towns_of(empire):
    return re.findall(r"^town ([^,\n]+)", empire.read_text(), re.MULTILINE)


def check(empire, options, matters, days):
    def orders(command, *arguments):
        return run(command, empire, *arguments, *options)

    towns = towns_of(empire)
    reports = {day: orders("beliefs", str(day)) for day in days}

    def check_frame(sheet, names, time):
        elements = list(visible(sheet, time))
        day = shown_day(elements)
        expected = reported_fills(reports[day], names, towns)
        assert shown_fills(elements, towns) == expected, f"{names[0]} is wrong on day {day}"
        return day

    clocks = []
    sheets = sheets_of(ElementTree.fromstring(orders("map")), matters)
    for sheet, names in zip(sheets, matters):
        clock = {}
        for step in range(300):
            clock.setdefault(check_frame(sheet, names, step / 300), []).append(step / 300)
        assert list(clock) == list(days), "the days don't all go by in order"
        assert check_frame(sheet, names, None) == (days[0] + days[-1]) // 2
        clocks.append(clock)

        # Until a matter begins, its cursor waits at its first day.
        for day, times in clock.items():
            expected = reported_fills(reports[day], names, towns)
            if any(expected.values()):
                midday = (times[0] + times[-1]) / 2
                assert timeline_fills(sheet, midday) == expected, f"{names[0]}'s bars, day {day}"

    assert all(clock == clocks[0] for clock in clocks), "the sheets show different days"

    for day in days[::7]:
        still = ElementTree.fromstring(orders("map", "--day", str(day)))
        for sheet, names in zip(sheets_of(still, matters), matters):
            assert check_frame(sheet, names, None) == day


def check_each_change(empire, matters):
    """For a story that's too long to play by days. Just before and after any town's color changes,
    every sheet has to show one date, and what's believed on that date."""
    towns = towns_of(empire)
    picture = ElementTree.fromstring(run("map", empire))
    sheets = sheets_of(picture, matters)
    patches = picture.iterfind(f".//*[@clip-path='url(#land)']/*/{SVG}animate")
    changes = {start for patch in patches for start, _ in keyframes(patch)}
    assert len(changes) > 1
    for time in sorted(changes | {start - 1e-7 for start in changes if start > 0}):
        frames = [list(visible(sheet, time)) for sheet in sheets]
        [day] = {shown_day(frame) for frame in frames}
        report = run("beliefs", empire, str(day))
        for frame, names in zip(frames, matters):
            expected = reported_fills(report, names, towns)
            assert shown_fills(frame, towns) == expected, f"{empire} is wrong on day {day}"


def numbers_at(element, attribute, time):
    """Returns the numbers in an attribute, which the element's first child may animate."""
    def numbers(value):
        return [float(number) for number in re.findall(r"-?[\d.]+", value)]

    if time is None:
        return numbers(element.get(attribute))
    frames = keyframes(element[0])
    (start, one), (end, other) = next(pair for pair in zip(frames, frames[1:]) if time < pair[1][0])
    part = (time - start) / (end - start)
    return [a + (b - a) * part for a, b in zip(numbers(one), numbers(other))]


def shown_characters(sheet, time):
    """Returns where each character's pin is, and the fills of her tag."""
    layers = sheet.find(".//*[@clip-path='url(#frame)']")
    tags = [g for g in layers if g.find("*/*[@font-style='italic']") is not None]
    first = list(layers).index(tags[0])
    shown = {}
    for pin, tag in zip(layers[first - len(tags):first], tags):
        ends = numbers_at(pin[0], "d", time)
        assert math.dist(ends[2:], numbers_at(tag, "transform", time)) < 0.1, "a tag has come loose"
        fills = [g.get("fill") for g in visible(tag, time) if g.find(SVG + "rect") is not None]
        assert fills[0] == UNHEARD and fills[-1] == "none"
        shown[tag.find(f".//{SVG}text").text] = (ends[:2], fills[1:-1])
    return shown


def check_characters(empire, matters, days):
    """Asks where everyone is and what she believes, by a silent scene in each town on each day."""
    towns = towns_of(empire)
    cast = re.findall(r"^character ([^,]+)", empire.read_text(), re.MULTILINE)
    everyone = "".join(f", with {name}" for name in cast)
    Path("probed").write_text(empire.read_text() + "".join(
        f"scene {day} {town}, in {town}, on day {day}{everyone}\n" for day in days for town in towns))
    scenes = {scene.split(",")[0]: scene + "\n" for scene in run("scenes", "probed").split("\n\n")}

    picture = ElementTree.fromstring(run("map", empire))
    points = [numbers_at(name, "transform", None)[:2] for name in picture.find(".//*[@id='names']")]
    stills = {day: ElementTree.fromstring(run("map", empire, "--day", str(day))) for day in days[::2]}
    for at, (sheet, names) in enumerate(zip(sheets_of(picture, matters), matters)):
        believed = {}
        for day in days:
            places = {name: [] for name in cast}
            for town in towns:
                scene = scenes[f"{day} {town}"]
                for name in cast:
                    if f"Absent: {name} is" not in scene:
                        places[name].append(town)
                        believed[name] = reported_fills(scene, names, cast)[name]

            frames = [(sheet, 0.9 * (day + 0.5 - days[0]) / len(days))]
            if day == (days[0] + days[-1]) // 2:
                frames.append((sheet, None))
            if day in stills:
                frames.append((sheets_of(stills[day], matters)[at], None))
            for frame in frames:
                shown = shown_characters(*frame)
                assert list(shown) == cast
                for name, (pin, fills) in shown.items():
                    near = [town for town, point in zip(towns, points) if math.dist(pin, point) < 0.2]
                    assert (near, fills) == (places[name], believed[name]), f"{name}, day {day}"


check(SALT, ["--about", "Salt Tax"], [TAX], range(2, 101))
check(SALT, [], [TAX, MUSTER], range(2, 101))
check_characters(SALT, [TAX, MUSTER], range(2, 101))

Path("staggered").write_text(STAGGERED)
check(Path("staggered"), [], STAGES, range(3, 50))

# Mira sets out before the first decree, and tells Tam of the last one after the post has ended.
Path("peopled").write_text(STAGGERED + """\
road Port - Isle, takes 4 days
character Mira, in Ford
character Tam, in Isle
journey Mira, rides Ford - Port, on day 1
journey Mira, sails Port - Isle, on day 50
scene Landfall, in Isle, on day 60, with Tam, with Mira, mentions Feast
""")
check(Path("peopled"), [], STAGES, range(1, 61))
check_characters(Path("peopled"), STAGES, range(1, 61))

# In a story of 3,000 days, Ford hears of the tax on day 4, which is the second.
Path("long").write_text(STAGGERED + "decree Late, from Isle, on day 3002\n  word: Hello.\n")
first_sheet = sheets_of(ElementTree.fromstring(run("map", "long")), STAGES + [["Late"]])[0]
frame = list(visible(first_sheet, 0.9 * 1.5 / 3000))
assert shown_fills(frame, towns_of(Path("long")))["Ford"] == [PALETTE[0]]
assert shown_day(frame) == 4, f"Ford knows of the tax on day {shown_day(frame)}"

# The example, with its corrections put off for up to a million days.
for seed in range(4):
    rng = random.Random(seed)
    relief, repeal, stand_down = sorted(rng.sample(range(10, 10 ** (3 + seed)), 3))
    text = SALT.read_text().replace("on day 22, amends", f"on day {relief}, amends")
    text = text.replace("on day 42, cancels", f"on day {repeal}, cancels")
    text = text.replace("on day 30, cancels", f"on day {stand_down}, cancels")
    Path(f"delayed{seed}").write_text(text)
    check_each_change(Path(f"delayed{seed}"), [TAX, MUSTER])
