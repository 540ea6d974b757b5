#!/usr/bin/env python3
"""Opens maps in Chromium, in a window of 1440 by 900, and measures what's drawn."""
import html
import itertools
import json
import os
import random
import re
import shutil
import string
import subprocess
import unicodedata
from pathlib import Path

SALT = Path(__file__).resolve().parent.parent / "examples" / "salt.empire"
WIDTH, HEIGHT = 1440, 900
FONTS = ["Liberation Serif", "DejaVu Serif"]

# Each frame is a window. Once it has measured a map, it scrolls down as far as it can.
MEASURE = """
function measure(frame) {
  const picture = frame.contentDocument.documentElement;
  const box = element => element.getBoundingClientRect().toJSON();
  const paper = picture.querySelector(':scope > g > rect');
  const opened = box(paper);
  const sheet = picture.querySelector(':scope > g[transform]');
  const find = path => [...sheet.querySelectorAll(':scope > ' + path)].map(
    element => ({words: element.textContent, ...box(element)}));
  const parts = {
    titles: find('text'),
    date: find('use'),
    headlines: find(':nth-last-child(2) text'),
    column: find(':last-child text'),
    row_names: find(':last-child > text:has(+ [fill="#ece2c6"])'),
    rows: find(':last-child > [fill="#ece2c6"]'),
  };
  frame.contentWindow.scrollTo(0, 1e9);
  return {paper: opened, scrolled: box(paper), ...parts};
}
onload = () => {
  document.body.textContent = JSON.stringify([...document.querySelectorAll('iframe')].map(measure));
};
"""


def draw(empire, *options):
    Path("empire").write_text(empire, encoding="utf-8")
    words = [os.environ["PROGRAM"], "map", "empire", *options]
    return subprocess.run(words, check=True, capture_output=True, encoding="utf-8").stdout


def open_maps(pictures):
    page = f"<meta charset='utf-8'><script>{MEASURE}</script>"
    for at, picture in enumerate(pictures):
        Path(f"{at}.svg").write_text(picture, encoding="utf-8")
        page += f"<iframe src='{at}.svg' width='{WIDTH}' height='{HEIGHT}'></iframe>"
    Path("page.html").write_text(page)
    words = ["chromium", "--headless", "--no-sandbox", "--user-data-dir=profile",
             "--allow-file-access-from-files", "--dump-dom", Path("page.html").resolve().as_uri()]
    page = subprocess.run(words, check=True, capture_output=True, encoding="utf-8", timeout=300).stdout
    return json.loads(html.unescape(re.search("<body>(.*)</body>", page, re.DOTALL)[1]))


def unrelated_decrees(count, town):
    return "".join(f"decree D{n}, from {town}, on day {n + 1}\n  rate: Pay.\n" for n in range(count))


def expect_scrolling(shown):
    paper = shown["paper"]
    assert paper["width"] >= 1300, f"a sheet is {paper['width']:.0f} pixels wide"
    assert paper["top"] == 0 <= paper["left"] and paper["right"] <= WIDTH, paper
    assert abs(shown["scrolled"]["bottom"] - HEIGHT) <= 1, "it doesn't scroll to the last sheet"


def test_ten_sheets():
    [shown] = open_maps([draw(SALT.read_text() + unrelated_decrees(8, "Aurel"))])
    expect_scrolling(shown)


def test_any_number_of_sheets():
    """Two or more open wide and scroll, however tall they are. One or none fits the window."""
    cases = list(itertools.product([0, 1, 2, 3, 40], [1, 80], [[], ["--day", "2"]]))
    pictures = [
        draw("".join(f"town T{n}\n" for n in range(towns)) + unrelated_decrees(sheets, "T0"), *options)
        for sheets, towns, options in cases]
    for (sheets, _, _), shown in zip(cases, open_maps(pictures), strict=True):
        if sheets >= 2:
            expect_scrolling(shown)
        else:
            paper = shown["paper"]
            assert paper == shown["scrolled"], "a lone sheet scrolls"
            assert abs(max(paper["width"] / WIDTH, paper["height"] / HEIGHT) - 1) < 0.001, paper


def expect_whole(shown, passages):
    """Each passage is in the column beside the map, and no line of that column leaves the paper."""
    for line in shown["column"]:
        assert line["right"] <= shown["paper"]["right"], f"{line['words']} runs off the map"
    written = "".join(line["words"] for line in shown["column"]).replace(" ", "")
    for passage in passages:
        assert passage.replace(" ", "") in written, f"{passage} isn't shown whole"


def test_clause_in_capitals():
    clause = "EVERY HOUSE AND EVERY FARM OF THE CROWNLANDS SHALL NOT PAY MORE THAN THREE MEASURES."
    [shown] = open_maps([draw(f"town Aurel\ndecree Tax, from Aurel, on day 1\n  rate: {clause}")])
    expect_whole(shown, [clause])


def in_font(picture, font):
    changed, count = re.subn("font-family='[^']*'", f"font-family='{font}'", picture)
    assert count == 1
    return changed


def characters_of(font):
    """Returns the letters, numbers and signs that a font has, or None if it isn't installed."""
    words = ["fc-match", "--format", "%{family[0]}\n%{charset}", font]
    family, ranges = subprocess.run(words, check=True, capture_output=True, text=True).stdout.split("\n")
    ends = [part.split("-") for part in ranges.split()]
    found = [chr(code) for end in ends for code in range(int(end[0], 16), int(end[-1], 16) + 1)]
    return [c for c in found if unicodedata.category(c)[0] in "LNPS"] if family == font else None


def test_every_character(font):
    clauses = [character * 120 for character in characters_of(font)]
    empire = "town A\ndecree Tax, from A, on day 1\n"
    empire += "".join(f"  topic {at}: {clause}\n" for at, clause in enumerate(clauses))
    [shown] = open_maps([in_font(draw(empire + unrelated_decrees(1, "A"), "--day", "1"), font)])
    expect_whole(shown, clauses)


def expect_fitted(line, words, edge):
    """A line ends before the edge. It's whole, or else marked as cut, with half of its room used."""
    assert line["right"] <= edge, f"{line['words']} is too wide"
    if line["words"] != words:
        assert line["words"].endswith("…") and words.startswith(line["words"][:-1]), line
        assert line["width"] > (edge - line["left"]) / 2, f"{line['words']} is cut too soon"


def test_drawn_words(font):
    """Names and clauses of any length, in narrow and wide letters, with long words and short."""
    rng = random.Random(1)
    alphabets = [string.ascii_lowercase, string.ascii_uppercase, "WM", "mw", "il", "0%&@", "ÆŒÖßé",
                 "ЖШЩЮжшдо", "ΩΜΦωαπ"]
    cases, pictures = [], []
    for alphabet, length, longest in itertools.product(alphabets, [2, 6, 30], [8, 70]):
        empire, province, town, decree, clause = [
            " ".join("".join(rng.choices(alphabet, k=rng.randint(1, longest))) for _ in range(length))
            for _ in range(5)]
        cases.append((empire, province, town, decree, clause))
        file = f"empire {empire}\ntown {town}, in {province}\n"
        file += f"decree {decree}, from {town}, on day 1\n  rate: {clause}\n"
        pictures.append(in_font(draw(file + unrelated_decrees(1, town), "--day", "1"), font))

    for (empire, province, town, decree, clause), shown in zip(cases, open_maps(pictures), strict=True):
        expect_whole(shown, [decree, town, clause, province.upper()])
        (title, subtitle), [date], [headline] = shown["titles"], shown["date"], shown["headlines"]
        expect_fitted(title, empire, date["left"])
        expect_fitted(subtitle, f"Who has heard what of {decree}", date["left"])
        column_left = min(line["left"] for line in shown["column"])
        expect_fitted(headline, f"Day 1 · {town} issues {decree}.", column_left)
        expect_fitted(shown["row_names"][0], town, shown["rows"][0]["left"])


if shutil.which("chromium") and shutil.which("fc-match") and all(map(characters_of, FONTS)):
    test_any_number_of_sheets()
    test_ten_sheets()
    test_clause_in_capitals()
    for font in FONTS:
        test_drawn_words(font)
        test_every_character(font)
else:
    Path(os.environ["SKIP_FILE"]).write_text(f"it needs Chromium, {' and '.join(FONTS)}")
