#!/usr/bin/env python3
"""Types the ends of every range into the built program, $PROGRAM, and reads the sheet as XML."""
import json
import xml.etree.ElementTree as xml

import terminal_driver

SVG = "{http://www.w3.org/2000/svg}"


def sheet_after(figures):
    # Fill in the form, go through every page, save and quit.
    terminal_driver.run("a.svg", "\r".join(figures) + "\r\t\t\t\tsq", columns=300, rows=100)
    return xml.parse("a.svg").getroot()


# Each run opens the sheet that the one before it saved.
for length, lean, slope in [("9999.9", "60", "25"), ("9999.9", "-60", "-25"), ("0.1", "60", "25")]:
    pair = [length, length, lean, lean]
    middle = ["100", length, length]
    sheet = sheet_after([length, slope] + [length] * 4 + pair + pair + [length] * 11 + middle)
    design = json.loads(sheet.find(SVG + "desc").text)
    assert design["back"]["rake"] == float(lean), design
    assert design["rails"]["right_diagonal"] == float(length), design
    assert design["rails"]["middle_at"] == 100, design
    assert design["rails"]["middle_tenon"] == float(length), design

    assert (sheet.get("width"), sheet.get("height")) == ("210.00mm", "297.00mm")
    left, top, width, height = map(float, sheet.get("viewBox").split())
    assert abs(width - height * 210 / 297) < 0.01
    texts = sheet.findall(SVG + "text")
    assert any(text.text.startswith("FLAGGED") for text in texts)
    assert all(left < float(text.get("x")) < left + width for text in texts)
    assert all(top < float(text.get("y")) < top + height for text in texts)

# The largest chair that has room for all seven rails.
big = "9999.9"
legs = [big, "0", "60", "60", big, big, "60", "-60"]
sheet = sheet_after([big, "0", "0.1"] + [big] * 3 + legs + [big] * 6 + ["0.1"] * 5 + ["50", big, big])
words = [text.text for text in sheet.findall(SVG + "text")]
assert "Middle rail's holes" in words and words.count("Diagonal R") == 4, words
