#!/usr/bin/env python3
"""Runs the built server on the largest amendment it allows, then on decades of smaller ones, and
then on the largest drafts and corrections. A call that needs too much time or memory is refused, which fails this."""
import http.cookiejar, json, os, re, subprocess, tempfile, time, urllib.error, urllib.request, uuid

URL = os.environ["URL"].rstrip("/")
PASSWORD = "a-long-password"
SECTIONS, AMENDMENTS, DRAFTS = 500, 100, 20
TEXT = "[0]" + "建" * 9_990
slowest = {}


class Refusal(Exception):
    pass


class Person:
    def __init__(self):
        cookies = urllib.request.HTTPCookieProcessor(http.cookiejar.CookieJar())
        self.browser = urllib.request.build_opener(cookies, urllib.request.ProxyHandler({}))

    def call(self, route, **arguments):
        headers = {"Content-Type": "application/json", "Origin": URL, "Idempotency-Key": uuid.uuid4().hex}
        body = json.dumps(arguments, ensure_ascii=False).encode()
        began = time.monotonic()
        try:
            reply = self.browser.open(urllib.request.Request(f"{URL}/_calls/{route}", body, headers), timeout=60).read()
        except urllib.error.HTTPError as refusal:
            raise Refusal(f"{route}: {refusal.code} {refusal.read().decode()}") from None
        slowest[route] = max(slowest.get(route, 0), time.monotonic() - began)
        return json.loads(reply or "null")


def wait_for(find):
    for _ in range(600):
        if found := find():
            return found
        time.sleep(0.05)
    raise SystemExit("The server didn't answer.")


def is_serving():
    try:
        return Person().browser.open(f"{URL}/healthz", timeout=5)
    except OSError:
        return None


def signed_in(name):
    person = Person()
    person.call("account/sign_in", email=f"{name}@example.com", password=PASSWORD)
    return person


def mailed_codes():
    with open("server.log") as log:
        return re.findall(r"/reset#([\w.-]+)", log.read())


def invited(admin, role):
    earlier = len(mailed_codes())
    admin.call("people/invite", name=role, email=f"{role}@example.com", role=role)
    code = wait_for(lambda: mailed_codes()[earlier:])[0]
    Person().call("reset/set_password", code=code, password=PASSWORD)
    return signed_in(role)


def draft(drafter, year, instructions, title=None):
    details = {"title": title or f"For {year}", "purpose": "", "starts_on": f"{year}-04-01"}
    id = drafter.call("drafting/start", details=details)
    batch = 1_800_000 // max(len(json.dumps(it, ensure_ascii=False).encode()) for it in instructions)
    for at in range(0, len(instructions), batch):
        drafter.call("drafting/add_instructions", id=id, added=instructions[at : at + batch])
    return id


def submit(drafter, id):
    drafter.call("drafting/submit", seen=drafter.call("drafts/one", id=id)["version"])
    return id


def dates_shown(drafts):
    originals = [draft["original"] for draft in drafts if draft.get("original")]
    return [{"number": it["reference"]["published"], "starts_on": it["starts_on"]} for it in originals]


def publish(drafter, officer, id):
    page = officer.call("drafts/one", id=submit(drafter, id))
    return officer.call("deciding/publish", seen=page["version"], shown=dates_shown([page]))


def publish_together(officer, ids):
    plan = officer.call("together/preview", ids=ids)
    assert not plan.get("objection")
    seen = [planned["version"] for planned in plan["planned"]]
    return officer.call("together/publish", seen=seen, shown=dates_shown(plan["planned"]))


def counting_up(number):
    """Amendments take turns at ten groups of ten sections, and add one to the count in each."""
    count, group = divmod(number, 10)
    change = replacing(f"[{count}]", f"[{count + 1}]")
    return [{"section": str(group * 10 + n), "change": change} for n in range(1, 11)]


def replacing(old_words, new_words, occurrences=1):
    return {"replace": {"old_words": old_words, "new_words": new_words, "occurrences": occurrences}}


def everywhere(change):
    return [{"section": str(n), "change": change} for n in range(1, SECTIONS + 1)]


def exercise():
    wait_for(is_serving)
    admin = signed_in("admin")
    drafter, officer = invited(admin, "drafter"), invited(admin, "legal_officer")
    original = everywhere({"insert": {"heading": "高さ", "text": TEXT}})
    publish(drafter, officer, draft(drafter, 1950, original))
    for number in range(AMENDMENTS):
        publish(drafter, officer, draft(drafter, 1951 + number, counting_up(number)))
    for number in range(DRAFTS):
        draft(drafter, 2100 + number, counting_up(AMENDMENTS + number % 5))

    assert [(row["verdict"], row["has_clash"]) for row in officer.call("drafts/list")] == [("ready", True)] * DRAFTS
    entries = officer.call("reading/edition", date="1981-04-01")["entries"]
    assert [entries[at]["section"]["text"][:3] for at in (0, 10, SECTIONS - 1)] == ["[4]", "[3]", "[0]"]
    assert len(officer.call("history/of_section", number="1")) == 11

    # Someone pastes the whole rulebook again, beside a draft that changes every section.
    draft(drafter, 2090, everywhere(replacing("]", ")")))
    again = draft(drafter, 2091, original)
    assert len(officer.call("drafts/list")) == DRAFTS + 2
    drafter.call("drafting/delete", seen=drafter.call("drafts/one", id=again)["version"])

    amend_every_section(drafter, officer)
    try_largest_drafts(drafter, officer)
    correct_and_withdraw(drafter, officer)


def amend_every_section(drafter, officer):
    """Each of these adds a copy of the whole book to its history."""
    for year in range(2060, 2068):
        number = publish(drafter, officer, draft(drafter, year, everywhere(replacing("[", "["))))
    assert len(officer.call("amendments/one", number=1)["effects"]) == SECTIONS
    assert not officer.call("postponing/preview", number=number, to="2080-04-01").get("objection")
    assert officer.call("postponing/preview", number=1, to="2080-04-01")["objection"]


def try_largest_drafts(drafter, officer):
    """The costliest draft of each kind can be listed, opened and deleted, beside one that it clashes with."""

    def own_section(number, text, changes):
        insert = {"insert": {"heading": "定義", "text": text}}
        return [{"section": number, "change": change} for change in [insert] + changes]

    terms = [f"<{n}>" for n in range(499)]
    glossary = "".join(term + "建" * 14 for term in terms)
    draft(drafter, 2092, own_section("501", glossary, [replacing(term, "甲") for term in terms]))
    for verdict, year, instructions in [
        ("undermines", 2020, everywhere("repeal")),
        ("mismatched", 2093, everywhere(replacing("建" * 10_000, "築" * 10_000))),
        ("mismatched", 2093, everywhere(replacing("建" * 5_000, "築"))),
        ("mismatched", 2093, everywhere(replacing("建", "築"))),
        ("ready", 2093, own_section("501", glossary, [replacing(term, "乙") for term in terms])),
        ("mismatched", 2093, own_section("502", "の、" * 999, [replacing("の", "建" * 10_000, 999)] * 499)),
        # These words are at thousands of places, all inside a number or a word.
        ("mismatched", 2093, own_section("502", "十" * 10_000, [replacing("十" * 5_000, "百")] * 499)),
        ("mismatched", 2093, own_section("502", "ａｂ、、" * 2_500, [replacing("ａｂ、、" * 1_250 + "ａ", "百")] * 499)),
        ("ready", 2093, own_section("502", "十" * 9_998 + "、十", [replacing("十", "十")] * 499)),
    ]:
        id = draft(drafter, year, instructions)
        assert [row["verdict"] for row in officer.call("drafts/list") if row["id"] == id] == [verdict]
        assert len(drafter.call("drafts/wording_before", id=id, item_id=None)) >= SECTIONS
        drafter.call("drafting/delete", seen=drafter.call("drafts/one", id=id)["version"])


def correct_and_withdraw(drafter, officer):
    """Each correction of the original rules leaves a withdrawn copy of the whole book on the record."""
    assert officer.call("withdrawing/preview", number=1)["faults"]["count"] == 10 * AMENDMENTS + 8 * SECTIONS
    others = [submit(drafter, draft(drafter, year, everywhere(replacing("[", "[")))) for year in range(2070, 2079)]
    correction = submit(drafter, drafter.call("drafting/start_correction", number=1))
    assert [row["verdict"] for row in officer.call("drafts/list") if row["id"] == correction] == ["ready"]
    assert len(drafter.call("drafts/wording_before", id=correction, item_id=None)) == SECTIONS
    *_, last, rules = publish_together(officer, others + [correction])
    officer.call("withdrawing/withdraw", seen={"number": last, "starts_on": "2078-04-01"}, reason="Not wanted.")
    for _ in range(2):
        rules = publish(drafter, officer, drafter.call("drafting/start_correction", number=rules))
    assert [row["status"] for row in officer.call("amendments/list")].count("withdrawn") == 4
    assert len(officer.call("amendments/one", number=1)["effects"]) == SECTIONS
    assert len(officer.call("reading/edition", date="2080-04-01")["entries"]) == SECTIONS


def run_against_server(scenario):
    settings = {"ADMIN_EMAIL": "admin@example.com", "ADMIN_PASSWORD": PASSWORD, "SMTP": "log"}
    settings["DATA"] = tempfile.mkdtemp(dir=".")
    with open("server.log", "w") as log:
        server = subprocess.Popen([os.environ["PROGRAM"]], env=os.environ | settings, stdout=log, stderr=log)
    try:
        scenario()
    finally:
        server.terminate()
        server.wait()
    for route, seconds in slowest.items():
        print(f"{route}: at most {seconds * 1000:.0f} ms")
    slowest.clear()


if __name__ == "__main__":
    run_against_server(exercise)
