#!/usr/bin/env python3
"""Fills the rulebook in each of the ways that cost most to read, until publishing is refused for
its size. The wording then has to be read and compared, and an amendment withdrawn."""
import itertools

from client import differences, draft, publish_if_room, replacing, run_against_server, texts

WIDE = "𠮷"  # This takes four bytes.


def filled_with(text, *changes, sections=200):
    """Inserts more and more sections in 1990, with these changes, and alters each in 2000."""

    def scenario(drafter, officer, _architect):
        counts = {1990: 0, 2000: 0}
        insert = {"insert": {"heading": "高", "text": text}}
        rename = {"replace": {"part": "heading", "old_words": "高", "new_words": "幅"}}
        for turn, (year, kinds) in enumerate(itertools.cycle([(1990, [insert, *changes]), (2000, [rename])])):
            numbers = [f"{turn // 2 + 1}-{n + 1}" for n in range(sections)]
            instructions = [{"section": number, "change": change} for number in numbers for change in kinds]
            if not publish_if_room(drafter, officer, draft(drafter, year, instructions, title=WIDE * 200)):
                break
            counts[year] += sections
            last = {"number": turn + 1, "starts_on": f"{year}-04-01"}

        assert len(texts(officer)) == counts[1990]
        assert len(differences(officer, "1990-04-01")) == counts[2000]
        assert len(differences(officer, "1900-01-01")) == counts[1990]
        officer.call("withdrawing/withdraw", seen=last, reason="To make room.")

    return scenario


run_against_server(filled_with(WIDE * 10_000))
run_against_server(filled_with("高" + "\x01" * 9_999))  # Each of these takes six bytes in a reply.
run_against_server(filled_with("、" * 100, replacing("、", WIDE * 100, 100)))  # Short words, many times.
run_against_server(filled_with("高", sections=500))  # Each section cites its amendments' long titles.
