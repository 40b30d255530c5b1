#!/usr/bin/env python3
"""Reads a book of the greatest size while forty corrections of all of it are under way. Those are
more than a request may hold in memory, so this fails if the drafts are loaded to find the marks,
or to find those that opening would strand."""
from client import SECTIONS, draft, everywhere, original_rules, publish, replacing, run_against_server


def reading_beside_forty_corrections(drafter, officer, _architect):
    publish(drafter, officer, draft(drafter, 1950, original_rules("[0]" + "建" * 9_990)))
    publish(drafter, officer, draft(drafter, 2100, everywhere(replacing("[0]", "[1]"))))
    of_rules = [drafter.call("drafting/start_correction", number=1) for _ in range(40)]
    drafter.call("drafting/start_correction", number=2)

    listed = officer.call("amendments/one", number=1)["under_way"]
    assert [correction["citation"]["reference"] for correction in listed] == [{"draft": id} for id in of_rules]
    assert [row["is_being_corrected"] for row in officer.call("amendments/list")] == [True, True]
    edition = officer.call("reading/edition", date="2000-04-01")
    assert len(edition["entries"]) == SECTIONS and set(edition["being_corrected"]) == {1, 2}
    assert [it["reference"] for it in officer.call("deciding/stranded_by_opening")] == [{"draft": id} for id in of_rules]


run_against_server(reading_beside_forty_corrections)
