import tasks
import test_tabs { css }
import server/scenarios { kill, start, wait }
import ../share/dates { date }
import ../share/instructions { inserting, repealing, replacing }
import ./account { signed_in }
import ./amendments
import ./deciding
import ./history
import ./main { play }
import ./people { invited }
import ./reading
import ./ward { Ward, empty_ward, fee_rules, fence, ward_with_fee, ward_with_fense }

with scenarios, test_tabs

fn ward_with_repeal() -> Ward {
  ward = ward_with_fee()
  ward.publish_new("No signs", "2027-07-01", [repealing("3")])
  ward
}

test "only a legal officer withdraws, and with a reason" {
  play(() => {
    ward = ward_with_repeal()
    for person in [copy ward.drafter, copy ward.architect, signed_in("admin")] {
      expect person.send(Server.withdrawing.withdraw(ward.schedule(2), "Wrong section.")) fails e
        and e.kind is :forbidden
      expect person.send(Server.withdrawing.preview(2)) fails e and e.kind is :forbidden
    }

    blank = `{"seen": {"number": 2, "starts_on": "2027-07-01"}, "reason": " "}`
    expect ward.officer.post("/_calls/withdrawing/withdraw", blank).contains("Give a reason")
    expect ward.statuses() == [:in_force, :upcoming]
  })
}

test "a withdrawn repeal counts for nothing, but keeps its number" {
  play(() => {
    ward = ward_with_repeal()
    ward.withdraw(2)
    expect ward.entry("3", "2027-07-01")?.section.is_repealed == false
    expect ward.shapers("3", "2027-07-01") == ["Amendment No. 1"]

    today = ward.architect.send(Server.reading.edition(none))
    expect today.entries.map(entry => entry.next_change) == [none, none, none]
    expect today.amendments.map(citation => citation.name()) == ["Amendment No. 1"]
    expect ward.architect.send(Server.history.compare(none, date("2027-07-01"))).differences == []
    expect ward.architect.send(Server.history.compare(none, none)).to == date("2027-03-01")
    expect ward.architect.send(Server.history.of_section("3")).size == 1

    expect ward.publish_new("Roofs", "2027-08-01", [inserting("3", "Roofs", "Green.")]) fails e
      and e.message.ends_with("There is already a section 3 by then.")
    seen = ward.submit("Roofs", "2027-08-01", [inserting("4", "Roofs", "Green.")])
    expect ward.publish_submitted(seen) == 3
  })
}

test "a withdrawal is final, and lasts through a restart and past the day that it was to start" {
  play(() => {
    ward = ward_with_repeal()
    ward.withdraw(2)
    kill()
    start([])
    refusal = "Amendment No. 2 has been withdrawn, and that's final."
    expect ward.postpone(2, "2027-08-01") fails e and e.message == refusal
    expect ward.withdraw(2) fails e and e.message == refusal
    expect ward.statuses() == [:in_force, :withdrawn]

    before = ward.architect.send(Server.amendments.one(2))
    wait(24h * 125)
    architect = signed_in("aoi")
    expect architect.send(Server.amendments.one(2)) == before
    expect architect.send(Server.reading.edition(none)).entries
      .all(it => not it.section.is_repealed)
  })
}

test "an amendment isn't withdrawn until those that rely on it are, and its section number is then free" {
  play(() => {
    ward = ward_with_fense("2027-10-01")
    expect ward.withdraw(2) fails e
      and e.message.starts_with("That would break instruction 1 of Amendment No. 3")
    ward.withdraw(3)
    ward.withdraw(2)
    ward.publish_new("Roofs", "2027-04-01", [inserting("4", "Roofs", "Green.")])
    expect ward.text("4", "2027-10-01") == "Green."
  })
}

test "an amendment is withdrawn only from the date that the officer saw, and until it starts" {
  play(() => {
    ward = ward_with_fee()
    ward.publish_new("Taller", "2027-03-02", [replacing("2", "10 m", "12 m")])
    stale = ward.schedule(2)
    ward.postpone(2, "2027-03-03")
    expect ward.officer.send(Server.withdrawing.withdraw(stale, "Too soon.")) fails e
      and e.code == "changed_elsewhere"
    wait(29h + 50m)
    expect ward.officer.send(Server.withdrawing.preview(2)).objection is none
    wait(10m)
    expect ward.withdraw(2) fails e
      and e.message == "Amendment No. 2 is already in force, so it can't be withdrawn."
  })
}

test "a rulebook with only withdrawn amendments can't be opened" {
  play(() => {
    ward = empty_ward()
    ward.publish_new("Building Rules", "2020-04-01", fee_rules())
    ward.withdraw(1)
    expect ward.open_rulebook() fails e and e.message.starts_with("No amendment stands")
  })
}

test "one officer withdraws a correction as another publishes on top of it, and just one succeeds" {
  play(() => {
    (ward, (ken, _)) = (ward_with_fee(), invited("ken", :legal_officer))
    ward.publish_new("Fences", "2027-07-01", fence("2 m"))
    schedule = ward.schedule(ward.publish_submitted(ward.correct(2, "2027-07-01", fence("2 m"))))
    repeal = ward.submit("No fences", "2027-10-01", [repealing("4")])
    simulate(only: [], () => {
      replies = tasks.map_index(2, i => {
        if i == 0 { return ken.post_call(Server.deciding.publish(repeal)) }
        ward.officer.post_call(Server.withdrawing.withdraw(schedule, "Not wanted."))
      })

      expect replies.count(reply => reply.status() == 200) == 1
      expect replies.count(reply => reply.contains("There is no section 4 by then.")) == 1
    })

    expect ward.statuses() is [:in_force, :withdrawn, :withdrawn]
      | [:in_force, :withdrawn, :upcoming, :upcoming]
  })
}

// ## On the page

test "an officer withdraws an amendment, and an architect can always read who did, when and why" {
  play(() => {
    ward = ward_with_repeal()
    expect not ward.drafter.open_tab("/amendments/2").is_visible("Withdraw")
    tab = ward.officer.open_tab("/amendments/1")
    expect not tab.is_visible("Withdraw")
    tab.visit("/amendments/2")
    tab.click("Withdraw")
    expect tab.is_visible("Every published amendment would still apply.")
    tab.type("Reason", " ")
    tab.click("Withdraw it")
    expect tab.has_text(css("dialog"), "Give a reason")
    tab.type("Reason", "Wrong section.")
    tab.click("Withdraw it")
    expect tab.count(css("dialog")) == 0 and tab.count(css("main button")) == 0
    tab.close()

    reader = ward.architect.open_tab("/amendments")
    expect reader.texts(css("tbody tr"))[0] == "2 No signs 3 1 July 2027 Withdrawn"
    reader.click("No signs")
    expect reader.is_visible("Was to start on 1 July 2027")
      and reader.is_visible("Repeal section 3.")
    expect reader.texts(css(".record li"))
      == ["Withdrawn Wrong section. lena, 1 March 2027 at 18:00", "Published lena, 1 March 2027"]
  })
}

test "the dialog shows what withdrawing would break, and follows other officers' decisions" {
  play(() => {
    ward = ward_with_fense("2027-10-01")
    tab = ward.officer.open_tab("/amendments/2")
    tab.click("Withdraw")
    expect tab.is_visible("Withdrawing it would break 1 published instruction.")
    expect tab.texts(css(".broken p"))[1] == "No. 3, Higher fences, instruction 1"
    expect tab.is_disabled("Withdraw it")

    ward.withdraw(3)
    wait(5s)
    tab.type("Reason", "Not wanted.")
    tab.click("Withdraw it")
    expect tab.texts(css(".badge")) == ["Withdrawn"]
    expect tab.texts(css("ins")) == ["Fences A fense may be 2 m high."]
  })
}
