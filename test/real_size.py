#!/usr/bin/env python3
"""Runs the built server on the largest amendment it allows, then on decades of smaller ones, and
then on the largest drafts and corrections. A call that needs too much time or memory is refused, which fails this."""
from client import SECTIONS, draft, everywhere, original_rules, publish, publish_together, replacing
from client import run_against_server, submit

AMENDMENTS, DRAFTS = 100, 20
TEXT = "[0]" + "建" * 9_990


def counting_up(number):
    """Amendments take turns at ten groups of ten sections, and add one to the count in each."""
    count, group = divmod(number, 10)
    change = replacing(f"[{count}]", f"[{count + 1}]")
    return [{"section": str(group * 10 + n), "change": change} for n in range(1, 11)]


def decades_of_amendments(drafter, officer, _architect):
    original = original_rules(TEXT)
    publish(drafter, officer, draft(drafter, 1950, original))
    for number in range(AMENDMENTS):
        publish(drafter, officer, draft(drafter, 1951 + number, counting_up(number)))
    for number in range(DRAFTS):
        draft(drafter, 2100 + number, counting_up(AMENDMENTS + number % 5))

    assert [(row["verdict"], row["has_clash"]) for row in officer.call("drafts/list")] == [("ready", True)] * DRAFTS
    entries = officer.call("reading/edition", date="1981-04-01")["entries"]
    assert [entries[at]["section"]["text"][:3] for at in (0, 10, SECTIONS - 1)] == ["[4]", "[3]", "[0]"]
    assert len(officer.call("history/of_section", number="1")) == 11

    # Someone pastes the whole rulebook again, beside a draft that changes every section.
    draft(drafter, 2090, everywhere(replacing("]", ")")))
    again = draft(drafter, 2091, original)
    assert len(officer.call("drafts/list")) == DRAFTS + 2
    drafter.call("drafting/delete", seen=drafter.call("drafts/one", id=again)["version"])

    amend_every_section(drafter, officer)
    try_largest_drafts(drafter, officer)
    correct_and_withdraw(drafter, officer)


def amend_every_section(drafter, officer):
    """Each of these adds a copy of the whole book to its history."""
    for year in range(2060, 2068):
        number = publish(drafter, officer, draft(drafter, year, everywhere(replacing("[", "["))))
    assert len(officer.call("amendments/one", number=1)["effects"]) == SECTIONS
    assert not officer.call("postponing/preview", number=number, to="2080-04-01").get("objection")
    assert officer.call("postponing/preview", number=1, to="2080-04-01")["objection"]


def try_largest_drafts(drafter, officer):
    """The costliest draft of each kind can be listed, opened and deleted, beside one that it clashes with."""

    def own_section(number, text, changes):
        insert = {"insert": {"heading": "定義", "text": text}}
        return [{"section": number, "change": change} for change in [insert] + changes]

    terms = [f"<{n}>" for n in range(499)]
    glossary = "".join(term + "建" * 14 for term in terms)
    draft(drafter, 2092, own_section("501", glossary, [replacing(term, "甲") for term in terms]))
    for verdict, year, instructions in [
        ("undermines", 2020, everywhere("repeal")),
        ("mismatched", 2093, everywhere(replacing("建" * 10_000, "築" * 10_000))),
        ("mismatched", 2093, everywhere(replacing("建" * 5_000, "築"))),
        ("mismatched", 2093, everywhere(replacing("建", "築"))),
        ("ready", 2093, own_section("501", glossary, [replacing(term, "乙") for term in terms])),
        ("mismatched", 2093, own_section("502", "の、" * 999, [replacing("の", "建" * 10_000, 999)] * 499)),
        # These words are at thousands of places, all inside a number or a word.
        ("mismatched", 2093, own_section("502", "十" * 10_000, [replacing("十" * 5_000, "百")] * 499)),
        ("mismatched", 2093, own_section("502", "ａｂ、、" * 2_500, [replacing("ａｂ、、" * 1_250 + "ａ", "百")] * 499)),
        ("ready", 2093, own_section("502", "十" * 9_998 + "、十", [replacing("十", "十")] * 499)),
    ]:
        id = draft(drafter, year, instructions)
        assert [row["verdict"] for row in officer.call("drafts/list") if row["id"] == id] == [verdict]
        assert len(drafter.call("drafts/wording_before", id=id, item_id=None)) >= SECTIONS
        drafter.call("drafting/delete", seen=drafter.call("drafts/one", id=id)["version"])


def correct_and_withdraw(drafter, officer):
    """Each correction of the original rules leaves a withdrawn copy of the whole book on the record."""
    assert officer.call("withdrawing/preview", number=1)["faults"]["count"] == 10 * AMENDMENTS + 8 * SECTIONS
    others = [submit(drafter, draft(drafter, year, everywhere(replacing("[", "[")))) for year in range(2070, 2079)]
    correction = submit(drafter, drafter.call("drafting/start_correction", number=1))
    assert [row["verdict"] for row in officer.call("drafts/list") if row["id"] == correction] == ["ready"]
    assert len(drafter.call("drafts/wording_before", id=correction, item_id=None)) == SECTIONS
    *_, last, rules = publish_together(officer, others + [correction])
    officer.call("withdrawing/withdraw", seen={"number": last, "starts_on": "2078-04-01"}, reason="Not wanted.")
    for _ in range(2):
        rules = publish(drafter, officer, drafter.call("drafting/start_correction", number=rules))
    assert [row["status"] for row in officer.call("amendments/list")].count("withdrawn") == 4
    assert len(officer.call("amendments/one", number=1)["effects"]) == SECTIONS
    assert len(officer.call("reading/edition", date="2080-04-01")["entries"]) == SECTIONS


run_against_server(decades_of_amendments)
