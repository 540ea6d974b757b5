#!/usr/bin/env python3
"""Opens maps in Chromium, in a window of 1440 by 900, and measures what's drawn."""
import html
import itertools
import json
import os
import re
import shutil
import subprocess
from pathlib import Path

SALT = Path(__file__).resolve().parent.parent / "examples" / "salt.empire"
WIDTH, HEIGHT = 1440, 900

# Each frame is a window. Once it has measured a map, it scrolls down as far as it can.
MEASURE = """
function measure(frame) {
  const picture = frame.contentDocument.documentElement;
  const box = element => element.getBoundingClientRect().toJSON();
  const paper = picture.querySelector(':scope > g > rect');
  const opened = box(paper);
  const texts = parent => [...parent?.querySelectorAll('text') ?? []].map(
    text => ({words: text.textContent, ...box(text)}));
  const sheet = picture.querySelector(':scope > g[transform]');
  const column = texts(sheet.lastElementChild);
  frame.contentWindow.scrollTo(0, 1e9);
  return {paper: opened, scrolled: box(paper), column};
}
onload = () => {
  document.body.textContent = JSON.stringify([...document.querySelectorAll('iframe')].map(measure));
};
"""


def draw(empire, *options):
    Path("empire").write_text(empire, encoding="utf-8")
    words = [os.environ["PROGRAM"], "map", "empire", *options]
    return subprocess.run(words, check=True, capture_output=True, encoding="utf-8").stdout


def open_maps(pictures):
    page = f"<meta charset='utf-8'><script>{MEASURE}</script>"
    for at, picture in enumerate(pictures):
        Path(f"{at}.svg").write_text(picture, encoding="utf-8")
        page += f"<iframe src='{at}.svg' width='{WIDTH}' height='{HEIGHT}'></iframe>"
    Path("page.html").write_text(page)
    words = ["chromium", "--headless", "--no-sandbox", "--user-data-dir=profile",
             "--allow-file-access-from-files", "--dump-dom", Path("page.html").resolve().as_uri()]
    page = subprocess.run(words, check=True, capture_output=True, encoding="utf-8", timeout=300).stdout
    return json.loads(html.unescape(re.search("<body>(.*)</body>", page, re.DOTALL)[1]))


def unrelated_decrees(count, town):
    return "".join(f"decree D{n}, from {town}, on day {n + 1}\n  rate: Pay.\n" for n in range(count))


def expect_scrolling(shown):
    paper = shown["paper"]
    assert paper["width"] >= 1300, f"a sheet is {paper['width']:.0f} pixels wide"
    assert paper["top"] == 0 <= paper["left"] and paper["right"] <= WIDTH, paper
    assert abs(shown["scrolled"]["bottom"] - HEIGHT) <= 1, "it doesn't scroll to the last sheet"


def test_ten_sheets():
    [shown] = open_maps([draw(SALT.read_text() + unrelated_decrees(8, "Aurel"))])
    expect_scrolling(shown)


def test_any_number_of_sheets():
    """Two or more open wide and scroll, however tall they are. One or none fits the window."""
    cases = list(itertools.product([0, 1, 2, 3, 40], [1, 80], [[], ["--day", "2"]]))
    pictures = [
        draw("".join(f"town T{n}\n" for n in range(towns)) + unrelated_decrees(sheets, "T0"), *options)
        for sheets, towns, options in cases]
    for (sheets, _, _), shown in zip(cases, open_maps(pictures), strict=True):
        if sheets >= 2:
            expect_scrolling(shown)
        else:
            paper = shown["paper"]
            assert paper == shown["scrolled"], "a lone sheet scrolls"
            assert abs(max(paper["width"] / WIDTH, paper["height"] / HEIGHT) - 1) < 0.001, paper


def expect_whole(shown, passages):
    """Each passage is in the column beside the map, and no line of that column leaves the paper."""
    for line in shown["column"]:
        assert line["right"] <= shown["paper"]["right"], f"{line['words']} runs off the map"
    written = "".join(line["words"] for line in shown["column"]).replace(" ", "")
    for passage in passages:
        assert passage.replace(" ", "") in written, f"{passage} isn't shown whole"


def test_clause_in_capitals():
    clause = "EVERY HOUSE AND EVERY FARM OF THE CROWNLANDS SHALL NOT PAY MORE THAN THREE MEASURES."
    [shown] = open_maps([draw(f"town Aurel\ndecree Tax, from Aurel, on day 1\n  rate: {clause}")])
    expect_whole(shown, [clause])


if shutil.which("chromium"):
    test_any_number_of_sheets()
    test_ten_sheets()
    test_clause_in_capitals()
else:
    Path(os.environ["SKIP_FILE"]).write_text("Chromium isn't installed")
