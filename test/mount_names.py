#!/usr/bin/env -S python3 -B
"""A mount's name is whole, on a part that no stamp covers, unless there's no such part."""
import re
from chromium import HAS_VERDICT, open_tab

# This notes the box of each text in the last frame, in squares from the envelope's top left corner.
# The canvas is 3.5 squares taller than the envelope, which starts 0.85 of a square down.
WATCH_TEXT = r"""
  const pens = CanvasRenderingContext2D.prototype, { fillText, setTransform } = pens;
  pens.setTransform = function (...values) { window.texts = []; setTransform.apply(this, values) };
  pens.fillText = function (text, x, y, ...rest) {
    fillText.call(this, text, x, y, ...rest);
    if (this.canvas.id != "envelope") return;
    const [, columns, rows] = this.canvas.ariaLabel.match(/(\d+) by (\d+)/).map(Number);
    const size = this.measureText(text), square = this.canvas.height / (rows + 3.5);
    const corners = [
      { x: x - size.actualBoundingBoxLeft, y: y - size.actualBoundingBoxAscent },
      { x: x + size.actualBoundingBoxRight, y: y + size.actualBoundingBoxDescent },
    ].map(corner => this.getTransform().transformPoint(corner));
    const place = at => [(at.x - this.canvas.width / 2) / square + columns / 2, at.y / square - 0.85];
    texts.push([text, corners.flatMap(place)]);
  };
"""
PLACE = r"(\w+) at column (\d+), row (\d+)"


def squares_of(left, top, right, bottom):
    return {(x, y) for x in range(left, right) for y in range(top, bottom)}


def check_names(tab, where):
    tab.let_frames_pass()
    envelope, picture = (
        tab.run(f"document.querySelector('{canvas}').ariaLabel")
        for canvas in ["#envelope", ".leaf canvas"]
    )
    sizes, covered = {}, set()
    for name, *numbers in re.findall(PLACE + r", (\d+) wide and (\d+) tall", envelope):
        column, row, width, height = map(int, numbers)
        sizes[name] = width, height
        covered |= squares_of(column - 1, row - 1, column - 1 + width, row - 1 + height)

    mounts = re.findall(PLACE, picture)
    assert mounts and len(mounts) == len(sizes)
    for name, column, row in mounts:
        left, top = int(column) - 1, int(row) - 1
        free = squares_of(left, top, left + sizes[name][0], top + sizes[name][1]) - covered
        boxes = [box for text, box in tab.run("texts") if text == name]
        for box in boxes:
            touched = squares_of(int(box[0]), int(box[1]), int(box[2]) + 1, int(box[3]) + 1)
            assert touched <= free, f"{where}: the {name}'s name is covered, or off its mount"
        assert len(boxes) == (1 if free else 0), f"{where}: the {name} has {len(boxes)} names"


with open_tab() as tab:
    tab.run_before_each_page(WATCH_TEXT)
    tab.reduce_motion()

    # The hints lead to each envelope's picture.
    for link in [f"envelope={number}" for number in range(1, 25)] + ["post=3", "post=5"]:
        tab.visit(f"/?{link}")
        check_names(tab, link)
        while not tab.run(HAS_VERDICT):
            tab.ask_for_hint()
            tab.click_each("Show me")
            tab.run("document.querySelector('#dip').click()")
            check_names(tab, f"{link}, on its route")
