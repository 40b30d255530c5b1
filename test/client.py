"""What the scripts here share: the built server, the people who call it, and what they usually do.
This has no #! line, so `stet test --scripts` doesn't run it by itself."""
import http.cookiejar, json, os, re, subprocess, tempfile, time, urllib.error, urllib.request, uuid

URL = os.environ["URL"].rstrip("/")
PASSWORD = "a-long-password"
SECTIONS = 500  # The most that one amendment can insert.
slowest = {}


class Refusal(Exception):
    pass


class Person:
    def __init__(self):
        cookies = urllib.request.HTTPCookieProcessor(http.cookiejar.CookieJar())
        self.browser = urllib.request.build_opener(cookies, urllib.request.ProxyHandler({}))

    def call(self, route, **arguments):
        headers = {"Content-Type": "application/json", "Origin": URL, "Idempotency-Key": uuid.uuid4().hex}
        body = json.dumps(arguments, ensure_ascii=False).encode()
        began = time.monotonic()
        try:
            reply = self.browser.open(urllib.request.Request(f"{URL}/_calls/{route}", body, headers), timeout=60).read()
        except urllib.error.HTTPError as refusal:
            raise Refusal(f"{route}: {refusal.code} {refusal.read().decode()}") from None
        slowest[route] = max(slowest.get(route, 0), time.monotonic() - began)
        return json.loads(reply or "null")


def wait_for(find):
    for _ in range(600):
        if found := find():
            return found
        time.sleep(0.05)
    raise SystemExit("The server didn't answer.")


def is_serving():
    try:
        return Person().browser.open(f"{URL}/healthz", timeout=5)
    except OSError:
        return None


def signed_in(name):
    person = Person()
    person.call("account/sign_in", email=f"{name}@example.com", password=PASSWORD)
    return person


def mailed_codes():
    with open("server.log") as log:
        return re.findall(r"/reset#([\w.-]+)", log.read())


def invited(admin, role):
    earlier = len(mailed_codes())
    admin.call("people/invite", name=role, email=f"{role}@example.com", role=role)
    code = wait_for(lambda: mailed_codes()[earlier:])[0]
    Person().call("reset/set_password", code=code, password=PASSWORD)
    return signed_in(role)


def run_against_server(scenario):
    """Starts an empty server, and calls `scenario` with a drafter, a legal officer and an architect."""
    settings = {"ADMIN_EMAIL": "admin@example.com", "ADMIN_PASSWORD": PASSWORD, "SMTP": "log"}
    settings["DATA"] = tempfile.mkdtemp(dir=".")
    with open("server.log", "w") as log:
        server = subprocess.Popen([os.environ["PROGRAM"]], env=os.environ | settings, stdout=log, stderr=log)
    try:
        wait_for(is_serving)
        admin = signed_in("admin")
        scenario(*[invited(admin, role) for role in ("drafter", "legal_officer", "architect")])
    finally:
        server.terminate()
        server.wait()
    for route, seconds in slowest.items():
        print(f"{route}: at most {seconds * 1000:.0f} ms")
    slowest.clear()


def replacing(old_words, new_words, occurrences=1):
    return {"replace": {"old_words": old_words, "new_words": new_words, "occurrences": occurrences}}


def everywhere(change):
    return [{"section": str(n), "change": change} for n in range(1, SECTIONS + 1)]


def original_rules(text):
    return everywhere({"insert": {"heading": "高さ", "text": text}})


def draft(drafter, year, instructions, title=None):
    details = {"title": title or f"For {year}", "purpose": "", "starts_on": f"{year}-04-01"}
    id = drafter.call("drafting/start", details=details)
    batch = 1_800_000 // max(len(json.dumps(it, ensure_ascii=False).encode()) for it in instructions)
    for at in range(0, len(instructions), batch):
        drafter.call("drafting/add_instructions", id=id, added=instructions[at : at + batch])
    return id


def submit(drafter, id):
    drafter.call("drafting/submit", seen=drafter.call("drafts/one", id=id)["version"])
    return id


def dates_shown(drafts):
    originals = [draft["original"] for draft in drafts if draft.get("original")]
    return [{"number": it["reference"]["published"], "starts_on": it["starts_on"]} for it in originals]


def publish(drafter, officer, id):
    page = officer.call("drafts/one", id=submit(drafter, id))
    return officer.call("deciding/publish", seen=page["version"], shown=dates_shown([page]))


def publish_together(officer, ids):
    plan = officer.call("together/preview", ids=ids)
    assert not plan.get("objection")
    seen = [planned["version"] for planned in plan["planned"]]
    return officer.call("together/publish", seen=seen, shown=dates_shown(plan["planned"]))


def publish_if_room(drafter, officer, id):
    """Returns False if the draft is refused for its size, which has to leave it on the desk."""
    try:
        publish(drafter, officer, id)
        return True
    except Refusal as refusal:
        assert str(refusal).startswith("deciding/publish: 4") and "over the limit" in str(refusal), refusal
        assert [(row["id"], row["stage"]) for row in officer.call("drafts/list")] == [(id, "submitted")]
        return False


def texts(reader, date=None):
    return [entry["section"]["text"] for entry in reader.call("reading/edition", date=date)["entries"]]


def differences(reader, since):
    return reader.call("history/compare", **{"from": since, "to": None})["differences"]
