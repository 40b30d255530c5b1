#!/usr/bin/env python3
"""Reads a book of the greatest size while forty corrections of all of it are under way. Those are
more than a request may hold in memory, so this fails if the drafts are loaded to find the marks,
or to find those that opening would strand."""
import sys

sys.dont_write_bytecode = True
from real_size import SECTIONS, TEXT, draft, everywhere, invited, is_serving, publish, replacing
from real_size import run_against_server, signed_in, wait_for


def exercise():
    wait_for(is_serving)
    admin = signed_in("admin")
    drafter, officer = invited(admin, "drafter"), invited(admin, "legal_officer")
    publish(drafter, officer, draft(drafter, 1950, everywhere({"insert": {"heading": "高さ", "text": TEXT}})))
    publish(drafter, officer, draft(drafter, 2100, everywhere(replacing("[0]", "[1]"))))
    of_rules = [drafter.call("drafting/start_correction", number=1) for _ in range(40)]
    drafter.call("drafting/start_correction", number=2)

    listed = officer.call("amendments/one", number=1)["under_way"]
    assert [correction["citation"]["reference"] for correction in listed] == [{"draft": id} for id in of_rules]
    assert [row["is_being_corrected"] for row in officer.call("amendments/list")] == [True, True]
    edition = officer.call("reading/edition", date="2000-04-01")
    assert len(edition["entries"]) == SECTIONS and set(edition["being_corrected"]) == {1, 2}
    assert [it["reference"] for it in officer.call("deciding/stranded_by_opening")] == [{"draft": id} for id in of_rules]


run_against_server(exercise)
