#!/usr/bin/env python3
"""Whatever is published can be read. The built server is given amendments until it refuses one for
its size, and has to read and compare the wording after each that it accepts."""
import sys

sys.dont_write_bytecode = True
from real_size import SECTIONS, Refusal, draft, everywhere, invited, is_serving, publish, replacing
from real_size import run_against_server, signed_in, wait_for

LENGTH = 9_990


def people():
    wait_for(is_serving)
    admin = signed_in("admin")
    return [invited(admin, role) for role in ("drafter", "legal_officer", "architect")]


def is_accepted(drafter, officer, id):
    try:
        publish(drafter, officer, id)
        return True
    except Refusal as refusal:
        assert str(refusal).startswith("deciding/publish: 4") and "over the limit" in str(refusal), refusal
        assert [(row["id"], row["stage"]) for row in officer.call("drafts/list")] == [(id, "submitted")]
        return False


def texts(reader, date=None):
    return [entry["section"]["text"] for entry in reader.call("reading/edition", date=date)["entries"]]


def differences(reader, since):
    return reader.call("history/compare", **{"from": since, "to": None})["differences"]


def publish_original_rules(drafter, officer):
    original = everywhere({"insert": {"heading": "高さ", "text": "建" * LENGTH}})
    publish(drafter, officer, draft(drafter, 2000, original))


def rewriting_a_hundred_sections_a_year():
    drafter, officer, architect = people()
    publish_original_rules(drafter, officer)
    wording = ["建" * LENGTH] * SECTIONS
    for turn, kanji in enumerate("築物道路敷地屋根壁窓門"):
        places = range(turn % 5 * 100, turn % 5 * 100 + 100)
        instructions = [{"section": str(at + 1), "change": replacing(wording[at], kanji * LENGTH)} for at in places]
        if not is_accepted(drafter, officer, draft(drafter, 2001 + turn, instructions)):
            break
        wording[places.start : places.stop] = [kanji * LENGTH] * 100
        assert texts(officer) == wording
        assert len(differences(officer, "2000-04-01")) == min(SECTIONS, 100 * (turn + 1))

    officer.call("deciding/open_rulebook")
    assert texts(architect) == wording


def rewriting_every_section_at_once():
    drafter, officer, _ = people()
    publish_original_rules(drafter, officer)
    assert publish(drafter, officer, draft(drafter, 2001, everywhere(replacing("建" * LENGTH, "築" * LENGTH)))) == 2
    assert texts(officer) == ["築" * LENGTH] * SECTIONS
    assert len(differences(officer, "2000-04-01")) == SECTIONS


if __name__ == "__main__":
    run_against_server(rewriting_every_section_at_once)
    run_against_server(rewriting_a_hundred_sections_a_year)
