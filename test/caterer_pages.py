#!/usr/bin/env python3
"""Prints a large wedding's caterer's sheet to PDF, and checks where its pages break."""
import collections, itertools, sys

sys.dont_write_bytecode = True
from pdf_printing import MARGIN, PAPERS, links_in, print_on_each_paper

SHAPES = ["round", "across", "down", "top"]
CHAIRS = [30] * 4 + [1, 8, 10, 12, 17] * 8  # 504 in all.
TOO_TALL = 10  # The table where a note is longer than a page.
UNSEATED = 60


def wedding():
    """Returns a backup, and the words that must be printed. Each begins with its table's name."""
    ids, guests, tables, seats, words = itertools.count(2), [], [], [], []
    for number, chairs in enumerate(CHAIRS + [UNSEATED]):
        name, table = f"T{number}", next(ids)
        is_table = number < len(CHAIRS)
        if is_table:
            place = {"x": number % 7 * 1400 - 4500, "y": number // 7 * 1400 - 4500}
            tables.append([table, {"name": name, "shape": SHAPES[number % 4], "chairs": chairs, **place}])
            words.append(name)
        for chair in range(chairs):
            length = 1500 if (number, chair) == (TOO_TALL, 1) else 2 if chair % 7 == 0 else 0
            own = [f"{name}_{chair}"] + [f"{name}_{chair}_{at}" for at in range(length)]
            words += own
            guest = next(ids)
            details = {"first_name": own[0], "dish": 1, "dietary_note": " ".join(own[1:])}
            guests.append([guest, {"household": table, **details}])
            if is_table:
                seats.append([guest, {"table": table, "chair": chair}])
    plan = {"guests": guests, "tables": tables, "seats": seats, "menu": [[1, {"name": "Beef"}]]}
    return {"wedding": {"couple": "Sam & Alex", "plan": {**plan, "next_id": next(ids)}}}, words


def faults(pdf, words, paper):
    width, height = (inches * 72 for inches in PAPERS[paper])
    printed, pages = collections.Counter(), collections.defaultdict(set)
    for word, page, (left, bottom, right, top) in links_in(pdf):
        printed[word] += 1
        pages[word.split("_")[0]].add(page)
        if min(left, bottom, width - right, height - top) < MARGIN - 2:
            yield f"{word} is outside the margins on {paper}"
    yield from (f"{word} is printed {printed[word]} times on {paper}" for word in words if printed[word] != 1)
    for number in range(len(CHAIRS)):
        if (len(pages[f"T{number}"]) > 1) != (number == TOO_TALL):
            yield f"T{number} is on {len(pages[f'T{number}'])} pages of {paper}"


def main():
    backup, words = wedding()
    for paper, pdf in print_on_each_paper(backup, "Caterer's sheet", ".on-paper :is(.title, .who, .diet)"):
        yield from faults(pdf, words, paper)


if __name__ == "__main__":
    sys.exit("\n".join(list(main())[:20]) or 0)
