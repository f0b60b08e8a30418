#!/usr/bin/env python3
"""Runs the built program on large, awkward files, and reads each SVG back as a viewer would."""
import csv
import os
import random
import subprocess
import xml.etree.ElementTree as ElementTree
from fractions import Fraction

SVG = "{http://www.w3.org/2000/svg}"
IDEAS = [f"Idea {number}" for number in range(40)]
GREEN, RED, GRAY, INK, WHITE = "#0b7a5e", "#b8431a", "#5f6b78", "#1f2933", "#ffffff"


def make_rows(sizes):
    """About 5,000 variants in groups of these sizes, and one near the limit of a trillion."""
    rng = random.Random(1)
    rows = [
        ("Everyone", "control", "Plain", 499_000_000_000, 249_500_000_000),
        ("Everyone", IDEAS[0], '<b>"Q&A"</b>, ]]> 🌱', 499_000_000_000, 254_000_000_000),
    ]
    for test in range(2500):
        rate = rng.choice([0, 0.01, 0.04, 0.04, 0.3])
        for at, idea in enumerate(["control"] + rng.choices(IDEAS, k=rng.randint(1, 3))):
            size = rng.choice(sizes)
            clicks = round(size * rate * rng.uniform(0.6, 1.4))
            rows.append((f"Test {test}", idea, f"Subject {test}.{at}", size, clicks))
    return rows


def make_steady_rows():
    """Ideas that differ in their click rate, lift, consistency and number of tests."""
    rows = []
    for at, idea in enumerate(IDEAS):
        clicks, lift, swing = 1000 if at % 6 == 0 else 80, at % 5 * 8, 50 if at % 7 == 0 else 0
        for test in range(at + 1):
            name = f"{idea}.{test}"
            rows.append((name, "control", f"{name} plain", 2000, clicks))
            rows.append((name, idea, f"{name} new", 2000, clicks + lift + test % 2 * swing))
    return rows


def number(text):
    return float(text.replace("−", "-"))


def texts(group):
    return [element.text for element in group.iter(SVG + "text")]


def child(group, name):
    return group.find(f"{SVG}g[@class='{name}']")


def children(group, name):
    return group.findall(f"{SVG}g[@class='{name}']")


def fraction(rows):
    return f"{sum(row[4] for row in rows):,} / {sum(row[3] for row in rows):,}"


def advantage(variant, control):
    """The rows' difference in points, to the nearest hundredth, with a tie going away from zero."""
    hundredths = 10_000 * (Fraction(variant[4], variant[3]) - Fraction(control[4], control[3]))
    return int(hundredths + Fraction(1 if hundredths > 0 else -1, 2)) / 100


class Scale:
    """The scale as its tick labels give it."""

    def __init__(self, ticks):
        self.low, self.high = number(ticks[0].text), number(ticks[-1].text)
        self.left, self.right = float(ticks[0].get("x")), float(ticks[-1].get("x"))

    def shows(self, x, value):
        visible = min(max(value, self.low), self.high)
        share = (visible - self.low) / (self.high - self.low)
        return abs(float(x) - self.left - share * (self.right - self.left)) < 0.01


def check_colors(group, verdict, color):
    """Checks that the row's mark, its arrows and its verdict all have this color."""
    marks = [mark for name in ("bar", "diamond", "arrow") for mark in children(group, name)]
    painted = [shape for mark in marks for shape in mark]
    painted += [text for text in group.iter(SVG + "text") if text.text == verdict]
    assert {part.get("stroke") or part.get("fill") for part in painted} == {color}, texts(group)


def check_dot(group, scale, estimate, y):
    """Checks that the row has one dot: solid at its number, or hollow just inside the edge."""
    [dot] = group.iter(SVG + "circle")
    assert float(dot.get("cy")) == y, texts(group)
    if scale.low <= estimate <= scale.high:
        assert scale.shows(dot.get("cx"), estimate) and dot.get("stroke") is None, texts(group)
    else:
        x, reach = float(dot.get("cx")), float(dot.get("r")) + float(dot.get("stroke-width")) / 2
        inset = x - scale.left if estimate < scale.low else scale.right - x
        assert dot.get("fill") == WHITE and reach <= inset <= 2 * reach, texts(group)


def check_row(group, scale, estimate_text, range_text, verdict, words):
    """Checks that the row's mark is at its printed numbers, and returns the mark's height."""
    estimate = number(estimate_text)
    low, high = map(number, range_text.split(" to "))
    assert low <= estimate <= high and low < high, texts(group)
    assert verdict == (words[0] if low > 0 else words[1] if high < 0 else "Unclear"), texts(group)
    check_colors(group, verdict, GREEN if low > 0 else RED if high < 0 else GRAY)
    arrows = children(group, "arrow")
    assert len(arrows) == (low < scale.low) + (high > scale.high), texts(group)

    if group.get("class") == "variant":
        bar = child(group, "bar").find(SVG + "line")
        ends, y = (bar.get("x1"), bar.get("x2")), float(bar.get("y1"))
        check_dot(group, scale, estimate, y)
    else:
        points = child(group, "diamond").find(SVG + "polygon").get("points")
        corners = [tuple(map(float, corner.split(","))) for corner in points.split()]
        ends, y = (corners[0][0], corners[2][0]), (corners[1][1] + corners[4][1]) / 2
        assert scale.shows(corners[1][0], estimate), texts(group)

    assert scale.shows(ends[0], low) and scale.shows(ends[1], high), texts(group)
    assert all(abs(float(text.get("y")) - y) <= 12 for text in group.iter(SVG + "text"))
    return y


def check_zero_lines(chart, scale, heights):
    """Checks that a dark line at zero passes through every mark's row."""
    lines = [line for line in chart.findall(SVG + "line") if line.get("stroke") == INK]
    assert all(scale.shows(line.get(end), 0) for line in lines for end in ("x1", "x2"))
    spans = [(float(line.get("y1")), float(line.get("y2"))) for line in lines]
    assert all(any(top < y < bottom for top, bottom in spans) for y in heights)


def check_legible(chart, scale):
    """Checks that no text is hidden by another group, its own background, the plot or an edge."""
    bottom = 0
    for group in chart.findall(SVG + "g"):
        words = list(group.iter(SVG + "text"))
        assert min(float(text.get("y")) - float(text.get("font-size")) for text in words) >= bottom
        bottom = max(float(text.get("y")) for text in words)
        backgrounds = {band.get("fill") for band in group.iter(SVG + "rect")}
        assert not backgrounds & {text.get("fill") for text in words}, texts(group)
        if group.get("class") in ("variant", "pooled"):
            for text in words:
                x = float(text.get("x"))
                assert not scale.left - 10 <= x <= scale.right + 10, texts(group)
                assert 0 < x <= float(chart.get("width")) - 60, texts(group)

    assert bottom < float(chart.get("height"))


def run(rows, *options):
    with open("tests.csv", "w", newline="", encoding="utf-8") as file:
        csv.writer(file).writerows([("test", "idea", "subject", "recipients", "clicks")] + rows)
    command = [os.environ["PROGRAM"], "tests.csv", "-o", "output", *options]
    subprocess.run(command, check=True, timeout=120)


def chart_of(rows, *options):
    run(rows, *options)
    return ElementTree.parse("output").getroot()


def table_of(rows, *options):
    run(rows, "--csv", *options)
    with open("output", newline="", encoding="utf-8") as file:
        return list(csv.reader(file))[1:]


def check_chart(rows, *options):
    """Charts these rows and checks the picture, and returns the fills of its dots."""
    chart = chart_of(rows, *options)

    controls = {row[0]: row for row in rows if row[1] == "control"}
    undrawn = {row[2]: row for row in rows if row[1] != "control"}
    pooled, verdicts, heights = [], set(), []
    for group in chart.findall(SVG + "g"):
        cells = texts(group)
        if group.get("class") == "idea":
            idea, scale, section = cells[0], Scale(list(child(group, "ticks"))), []
        elif group.get("class") == "variant":
            row = undrawn.pop(cells[0])
            section.append(row)
            assert row[1] == idea, cells
            assert (cells[3], cells[5]) == (fraction([row]), fraction([controls[row[0]]])), cells
            assert number(cells[6]) == advantage(row, controls[row[0]]), cells
            heights.append(check_row(group, scale, *cells[6:9], ("Winner", "Worse")))
            verdicts.add(cells[8])
        elif group.get("class") == "pooled":
            pooled.append(idea)
            each_control_once = {controls[row[0]] for row in section}
            assert cells[2:4] == [fraction(section), fraction(each_control_once)], cells
            heights.append(check_row(group, scale, *cells[4:7], ("Helps", "Hurts")))

    assert not undrawn and sorted(pooled) == sorted(IDEAS)
    assert verdicts == {"Winner", "Worse", "Unclear"}
    check_zero_lines(chart, scale, heights)
    check_legible(chart, scale)
    assert child(chart, "disagreement") is not None
    heights.append(float(chart.get("height")))
    assert all(below - above >= 38 for above, below in zip(heights, heights[1:]))
    return {dot.get("fill") for dot in chart.iter(SVG + "circle")}


def expected_advice(low, high, variants, has_note, worth):
    """The advice that a section's printed numbers allow, without working out a plan."""
    advice = "Drop" if high < worth else "Adopt" if low > 0 else None
    advantages = [gain for gain, _ in variants]
    is_borne_out = {"Drop": max(advantages) < worth, "Adopt": min(advantages) > 0, None: False}
    if has_note and not is_borne_out[advice]:
        return {"Look closer"}
    if advice == "Drop" and any(word == "Winner" and gain >= worth for gain, word in variants):
        return {"Look closer"}
    if advice == "Adopt" and any(word == "Worse" for _, word in variants):
        return {"Look closer"}
    return {advice} if advice else {"Test more", "Out of reach"}


def check_advice(rows, worth):
    """Checks each section's advice, dashed line and table row, and returns the table."""
    chart, table = chart_of(rows, "--worth", str(worth)), table_of(rows, "--worth", str(worth))
    dashed = [line for line in chart.findall(SVG + "line") if line.get("stroke-dasharray")]
    assert len(dashed) == len(table) == len(children(chart, "advice")) == len(IDEAS)
    sections = zip(table, dashed)
    for group in chart.findall(SVG + "g"):
        cells = texts(group)
        if group.get("class") == "idea":
            idea, scale = cells[0], Scale(list(child(group, "ticks")))
            variants, has_note = [], False
            row, line = next(sections)
            assert scale.shows(line.get("x1"), worth) and scale.shows(line.get("x2"), worth)
        elif group.get("class") == "variant":
            variants.append((number(cells[6]), cells[8]))
        elif group.get("class") == "pooled":
            low, high = map(number, cells[5].split(" to "))
            printed = [f"{value:.2f}" for value in (number(cells[4]), low, high)]
            assert row[:5] == [idea, *printed, " ".join(cells[6:])], cells
        elif group.get("class") == "disagreement":
            has_note = True
        elif group.get("class") == "advice":
            advice, tests, size = row[5:]
            assert advice in expected_advice(low, high, variants, has_note, worth), row
            assert cells[0].startswith(advice + ": "), cells
            assert bool(tests) == bool(size) == (advice == "Test more"), row
            assert not tests or f" {tests} more test" in cells[0], cells

        if group.get("class") in ("variant", "pooled"):
            y = float(group.find(SVG + "text").get("y"))
            assert float(line.get("y1")) < y < float(line.get("y2")), cells
    return table


def check_merges(rows):
    """Checks that merging drifted tags gives these rows' own chart and table, and the footnotes."""
    rng = random.Random(2)
    drifted = [
        (test, idea if idea == "control" else idea + rng.choice(["", " again", " <too>"]), *rest)
        for test, idea, *rest in rows
    ]
    merges = [(idea + ending, idea) for idea in IDEAS for ending in (" again", " <too>")]
    rng.shuffle(merges)
    options = [f"--merge={old.upper()}={new.lower()}" for old, new in merges]
    assert table_of(drifted, "--worth", "0.5", *options) == table_of(rows, "--worth", "0.5")

    merged, plain = chart_of(drifted, *options), chart_of(rows)
    check_legible(merged, Scale(list(child(child(merged, "idea"), "ticks"))))
    body, footnotes = merged[: len(plain)], merged[len(plain) :]
    assert list(map(ElementTree.tostring, body)) == list(map(ElementTree.tostring, plain))
    assert [texts(note) for note in footnotes] == [
        [f"“{new}” includes the variants tagged “{old}”."] for old, new in merges
    ]


def main():
    # So many tiny groups stretch the scale over every possible advantage.
    assert check_chart(make_rows([1, 20, 300, 800, 2000, 5000])) == {GREEN, RED, GRAY}

    # Among larger groups, a few tiny ones fall off it, with each verdict.
    tiny_tests = [
        (f"Tiny {size} {side}", idea, f"{idea} {size} {side}", size, clicks)
        for size in (3, 20)
        for side, control_clicks in (("up", 0), ("down", size))
        for idea, clicks in (("control", control_clicks), (IDEAS[1], size - control_clicks))
    ]
    assert check_chart(make_rows([800, 2000, 5000]) + tiny_tests) == {GREEN, RED, GRAY, WHITE}

    # With advice, the picture still passes every check.
    assert check_chart(make_rows([800, 2000, 5000]), "--worth", "0.5") >= {GREEN, RED, GRAY}

    advice = {row[5] for row in check_advice(make_steady_rows(), 0.55)}
    assert advice == {"Drop", "Adopt", "Test more", "Out of reach", "Look closer"}, advice
    check_advice(make_rows([800, 2000, 5000]), 0.5)

    check_merges(make_rows([800, 2000, 5000]))


main()
