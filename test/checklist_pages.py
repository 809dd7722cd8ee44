#!/usr/bin/env python3
"""Prints a long checklist to PDF, and checks that no line is cut or split."""
import collections, itertools, sys

sys.dont_write_bytecode = True
from pdf_printing import MARGIN, PAPERS, links_in, print_on_each_paper

TABLES, CHAIRS = 50, 10


def wedding():
    """Returns a backup where nobody knows anyone, and the words of each guest's name."""
    ids, guests, tables, seats, names = itertools.count(1), [], [], [], []
    for number in range(TABLES):
        table, place = next(ids), {"x": number % 8 * 400, "y": number // 8 * 400}
        tables.append([table, {"name": f"T{number}", "shape": "round", "chairs": CHAIRS, **place}])
        for chair in range(CHAIRS):
            guest = next(ids)
            names.append([f"G{guest}_{at}" for at in range([1, 12, 1, 30][guest % 4])])
            guests.append([guest, {"household": guest, "first_name": " ".join(names[-1])}])
            seats.append([guest, {"table": table, "chair": chair}])
    plan = {"guests": guests, "tables": tables, "seats": seats, "next_id": next(ids)}
    return {"wedding": {"couple": "Sam & Alex", "plan": plan}}, names


def faults(pdf, names, paper):
    width, height = (inches * 72 for inches in PAPERS[paper])
    pages = collections.defaultdict(list)
    for word, page, (left, bottom, right, top) in links_in(pdf):
        pages[word].append(page)
        if min(left, bottom, width - right, height - top) < MARGIN - 2:
            yield f"{word} is outside the margins on {paper}"
    for number, name in enumerate(names, 1):
        page = pages[str(number)]
        if len(page) != 1 or any(pages[word] != page for word in name):
            yield f"line {number} isn't whole on one page of {paper}"

    # A line ends with its table's name.
    starts = [page for name in names for page in pages[name[0]]]
    ends = [page for number in range(TABLES) for page in pages[f"T{number}"]]
    if sorted(starts) != sorted(ends):
        yield f"a line ends on another page of {paper}"


def main():
    backup, names = wedding()
    for paper, pdf in print_on_each_paper(backup, "Checklist", ".on-paper :is(.number, .words)"):
        yield from faults(pdf, names, paper)


if __name__ == "__main__":
    sys.exit("\n".join(list(main())[:20]) or 0)
