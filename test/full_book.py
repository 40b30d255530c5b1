#!/usr/bin/env python3
"""Whatever is published can be read. The built server is given amendments until it refuses one for
its size, and has to read and compare the wording after each that it accepts."""
from client import SECTIONS, differences, draft, everywhere, original_rules, publish, publish_if_room
from client import replacing, run_against_server, texts

LENGTH = 9_990


def publish_original_rules(drafter, officer):
    publish(drafter, officer, draft(drafter, 2000, original_rules("建" * LENGTH)))


def rewriting_a_hundred_sections_a_year(drafter, officer, architect):
    publish_original_rules(drafter, officer)
    wording = ["建" * LENGTH] * SECTIONS
    for turn, kanji in enumerate("築物道路敷地屋根壁窓門"):
        places = range(turn % 5 * 100, turn % 5 * 100 + 100)
        instructions = [{"section": str(at + 1), "change": replacing(wording[at], kanji * LENGTH)} for at in places]
        if not publish_if_room(drafter, officer, draft(drafter, 2001 + turn, instructions)):
            break
        wording[places.start : places.stop] = [kanji * LENGTH] * 100
        assert texts(officer) == wording
        assert len(differences(officer, "2000-04-01")) == min(SECTIONS, 100 * (turn + 1))

    officer.call("deciding/open_rulebook")
    assert texts(architect) == wording


def rewriting_every_section_at_once(drafter, officer, _architect):
    publish_original_rules(drafter, officer)
    assert publish(drafter, officer, draft(drafter, 2001, everywhere(replacing("建" * LENGTH, "築" * LENGTH)))) == 2
    assert texts(officer) == ["築" * LENGTH] * SECTIONS
    assert len(differences(officer, "2000-04-01")) == SECTIONS


run_against_server(rewriting_every_section_at_once)
run_against_server(rewriting_a_hundred_sections_a_year)
