#!/usr/bin/env python3
"""Checks in screenshots that pointing at a line of the bill leaves the paper at its ends alone."""
import sys

from screenshots import read_png, run_steps

# Points at the third line of a new bill and of a reopened one, and gives the boxes of both.
STEPS = """tab = open_tab("/"); start_call(tab);
play_by_talk(tab, gossip: 90, questions: 80, silence: 60);
tab.resize(1280, 800); line = css(".receipt tbody tr:nth-child(3)");
["new", "reopened"].map(bill => {
  if bill == "reopened" { reopen_bill(tab) };
  tab.hover(line); wait(1s); tab.screenshot("paper-{bill}");
  tab.bounding_boxes(css(".receipt, .receipt tbody tr:hover")).map(it =>
    (it.x, it.y, it.width, it.height))
})"""

PAPER = (0xF6, 0xEF, 0xDD)


def is_marked(bill, paper, line):
    paper_left, paper_right = int(paper[0]), int(paper[0] + paper[2])
    left, top, width, height = map(int, line)
    color_at = read_png(f"paper-{bill}", paper_right)
    # The pixels on an edge are blended, so they're left out.
    ends = [*range(paper_left + 2, left - 1), *range(left + width + 3, paper_right - 1)]
    assert len(ends) > 40
    return any(color_at(x, y) != PAPER for x in ends for y in range(top, top + height))


new, reopened = run_steps(STEPS)
faults = [
    f"The paper of a {bill} bill changes color beside the line that's pointed at."
    for bill, boxes in [("new", new), ("reopened", reopened)]
    if is_marked(bill, *boxes)
]
sys.exit("\n".join(faults) or None)
