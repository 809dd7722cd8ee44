#!/usr/bin/env python3
"""Prints a seating list to PDF, with guests' and tables' names of every length, and checks
where they wrap."""
import collections, itertools, sys

sys.dont_write_bytecode = True
from pdf_printing import MARGIN, PAPERS, links_in, print_on_each_paper

GUTTER = 12 / 25.4 * 72  # The gap between the two columns, in a PDF's points.
SPACE = 4  # A space is narrower than this.

# A name is given by how many letters each of its words has after its label.
GUEST_NAMES = [[0], [6, 6], [8, 8, 8], [4] * 12, [55]]
TABLE_NAMES = [[0], [3], [0, 0], [0, 0, 0], [3, 3], [5, 5], [12], [18], [0, 18], [2] * 6, [70]]


def wedding():
    """Returns a backup with a table for each guest, and the words of each pair of names."""
    ids, guests, tables, seats, names = itertools.count(1), [], [], [], []
    for number, shapes in enumerate(itertools.product(GUEST_NAMES, TABLE_NAMES)):
        guest_words, table_words = (
            [f"{kind}{number}_{at}{'n' * letters}" for at, letters in enumerate(shape)]
            for kind, shape in zip("GT", shapes)
        )
        guest, table, place = next(ids), next(ids), {"x": number % 8 * 400, "y": number // 8 * 400}
        guests.append([guest, {"household": guest, "first_name": " ".join(guest_words)}])
        tables.append([table, {"name": " ".join(table_words), "shape": "round", "chairs": 1, **place}])
        seats.append([guest, {"table": table, "chair": 0}])
        names.append((guest_words, table_words))
    plan = {"guests": guests, "tables": tables, "seats": seats, "next_id": next(ids)}
    return {"wedding": {"couple": "Sam & Alex", "plan": plan}}, names


def faults(pdf, names, paper):
    page_width = PAPERS[paper][0] * 72
    column = (page_width - 2 * MARGIN - GUTTER) / 2
    pieces = collections.defaultdict(list)  # A word has a box for each line that it's on.
    for word, _, box in links_in(pdf):
        pieces[word].append(box)
        left, _, right, _ = box
        if not any(start - 2 < left and right < start + column + 2 for start in (MARGIN, MARGIN + column + GUTTER)):
            yield f"{word} is outside its column on {paper}"

    def width(word):
        return sum(right - left for left, _, right, _ in pieces[word])

    for guest, table in names:
        if not all(pieces[word] for word in guest + table):
            yield f"{guest[0]} isn't all printed on {paper}"
            continue
        guest_boxes, table_boxes = ([box for word in name for box in pieces[word]] for name in (guest, table))
        if max(box[2] for box in guest_boxes) > min(box[0] for box in table_boxes):
            yield f"{guest[0]} runs into its table's name on {paper}"
        is_short = sum(map(width, table)) + SPACE * (len(table) - 1) <= column / 2
        if is_short and len({box[1] for box in table_boxes}) > 1:
            yield f"{table[0]} is on more than one line of {paper}"
        for word in table:
            if len(pieces[word]) > 1 and width(word) <= column * 2 / 3:
                yield f"{word} is broken on {paper}"


def main():
    backup, names = wedding()
    for paper, pdf in print_on_each_paper(backup, "Seating list", ".on-paper .entry > :not(.leader)"):
        yield from faults(pdf, names, paper)


if __name__ == "__main__":
    sys.exit("\n".join(list(main())[:20]) or 0)
