// Correcting an amendment that's still pending.
import calls { Seen }
import tasks
import test_tabs { css }
import server/scenarios { wait }
import ../share/dates { date }
import ../share/instructions { inserting, repealing, replacing }
import ./account { signed_in }
import ./deciding
import ./drafting
import ./drafts
import ./main { play }
import ./people { invited }
import ./ward { empty_ward, fee_rules, fence, ward_with_fee, ward_with_fense }
import ./reading

with scenarios, test_tabs

test "only a drafter starts a correction, of a pending amendment, and it's a copy" {
  play(() => {
    ward = ward_with_fense("2027-10-01")
    for person in [copy ward.officer, copy ward.architect, signed_in("admin")] {
      expect person.send(Server.drafting.start_correction(2)) fails e and e.kind is :forbidden
    }

    page = ward.page(ward.start_correction(3))
    expect page.details.title == "Higher fences" and page.details.starts_on == date("2027-10-01")
    expect page.checked.map(row => row.item.instruction) == [replacing("4", "2 m", "3 m")]
    expect page.verdict == :ready and page.original?.reference == some(:published(3))

    ward.withdraw(3)
    expect ward.start_correction(3) fails e
      and e.message == "Amendment No. 3 has been withdrawn, and that's final."
    expect ward.start_correction(4) fails e and e.kind is :not_found
  })
}

test "a correction has to suit what relies on its original, and then takes that one's place" {
  play(() => {
    ward = ward_with_fense("2027-10-01")
    lower = ward.correct(2, "2027-07-01", fence("1.2 m"))
    page = ward.page(lower.value.id)
    expect page.verdict == :undermines
    expect page.undermined.shown.map(fault => fault.step.source.name()) == ["Amendment No. 3"]
    expect ward.publish_submitted(lower) fails e
      and e.message.starts_with("That would break instruction 1 of Amendment No. 3")
    expect ward.statuses() == [:in_force, :upcoming, :upcoming]

    expect ward.publish_submitted(ward.resubmit(lower.value.id, "2027-07-01", fence("2 m"))) == 4
    expect ward.statuses() == [:in_force, :withdrawn, :upcoming, :upcoming]
    expect ward.text("4", "2027-10-01") == "A fence may be 3 m high."
    expect ward.shapers("4", "2027-10-01") == ["Amendment No. 4", "Amendment No. 3"]
  })
}

test "a correction is checked in the sections that only its original names" {
  play(() => {
    ward = ward_with_fense("2027-10-01")
    seen = ward.correct(2, "2027-11-01", [repealing("3")])
    expect ward.page(seen.value.id).verdict == :undermines
    expect ward.publish_submitted(seen) fails e
      and e.message.ends_with("There is no section 4 by then.")

    // No. 3 is in force by then, and has no section to change.
    wording = ward.drafter.send(Server.drafts.wording_before(seen.value.id, none))
    expect wording.map(it => it.number) == ["1", "2", "3"]
  })
}

test "a correction can start far sooner than its original, but no sooner than tomorrow" {
  play(() => {
    (ward, taller) = (ward_with_fee(), replacing("2", "10 m", "12 m"))
    ward.publish_new("Taller", "2127-04-01", [taller])
    id = ward.start_correction(2)
    ward.drafter.send(Server.drafting.submit(ward.seen(id)))
    ward.postpone(2, "2127-05-01")
    page = ward.page(id)
    expect page.original?.starts_on == date("2127-05-01")
      and page.details.starts_on == date("2127-04-01")

    expect ward.publish_submitted(ward.resubmit(id, "2027-03-01", [taller])) fails e
      and e.message.contains("too late")
    expect ward.publish_submitted(ward.resubmit(id, "2027-03-02", [taller])) == 3
    expect ward.text("2", "2027-03-01") == "A house may be 10 m high."
    expect ward.text("2", "2027-03-02") == "A house may be 12 m high."
  })
}

test "once midnight starts the original, it's neither withdrawn nor corrected" {
  play(() => {
    (ward, taller) = (ward_with_fee(), replacing("2", "10 m", "12 m"))
    ward.publish_new("Taller", "2027-03-02", [taller])
    seen = ward.correct(2, "2027-07-01", [taller])
    wait(6h)
    refusal = "Amendment No. 2 is already in force, so it can't be corrected."
    expect ward.withdraw(2) fails e and e.message.contains("already in force")
    expect ward.start_correction(2) fails e and e.message == refusal
    expect ward.page(seen.value.id).verdict == :original_started
    expect ward.publish_submitted(seen) fails e and e.message == refusal
    expect ward.text("2", "2027-03-02") == "A house may be 12 m high."
  })
}

test "two officers publish two corrections of one amendment at once, and exactly one succeeds" {
  play(() => {
    ward = ward_with_fee()
    ward.publish_new("Fences", "2027-07-01", fence("2 m"))
    officers = [copy ward.officer, invited("ken", :legal_officer).0]

    // The repeal would apply beside the other, so only the original's being withdrawn can stop it.
    second = if each(true, false) { fence("2 m") } else { [repealing("3")] }
    rivals = [ward.correct(2, "2027-07-01", fence("2 m")), ward.correct(2, "2027-07-01", second)]
    shown = ward.shown(rivals)
    simulate(only: [], () => {
      replies =
        tasks.map_index(2, i => officers[i].post_call(Server.deciding.publish(rivals[i], shown)))
      expect replies.count(reply => reply.status() == 200) == 1
      expect replies.count(reply => reply.contains("No. 2 has been withdrawn")) == 1
    })

    expect ward.statuses() == [:in_force, :withdrawn, :upcoming]
    expect ward.officer.send(Server.drafts.list()).map(row => row.verdict) == [:original_withdrawn]
  })
}

test "before the rulebook is open even the original rules can be corrected, and withdrawing that restores nothing" {
  play(() => {
    ward = empty_ward()
    ward.publish_new("Building Rules", "2020-04-01", fee_rules())
    expect ward.publish_submitted(ward.correct(1, "2020-04-01", fee_rules(fee: "900"))) == 2
    reading = Server.reading.edition(date("2020-04-01"))
    expect ward.officer.send(reading).entries[0].section.text == "The fee is 900 yen."

    ward.withdraw(2)
    for day in ["2020-04-01", "2199-12-31"] {
      expect ward.officer.send(Server.reading.edition(date(day))).entries.is_empty()
    }

    opening = Server.deciding.open_rulebook()
    expect ward.officer.send(opening) fails e and e.message.starts_with("No amendment stands")
    expect ward.publish_submitted(ward.submit("Building Rules", "2020-04-01", fee_rules())) == 3
    ward.officer.send(opening)
    expect ward.statuses() == [:withdrawn, :withdrawn, :in_force]
  })
}

// ## On the page

test "a correction is drafted and published on the page, and each of the two links to the other" {
  play(() => {
    ward = ward_with_fense("2027-10-01")
    expect not ward.officer.open_tab("/amendments/2").is_visible("Start a correction")
    desk = ward.drafter.open_tab("/amendments/1")
    expect not desk.is_visible("Start a correction")
    desk.visit("/amendments/2")
    desk.click("Start a correction")
    expect desk.is_visible("Draft correction of No. 2")
    desk.click("Edit instruction 1")
    desk.type("Text", "A fence may be 1.2 m high.")
    desk.click("Save")
    expect desk.has_text(css(".verdict"), "Would break a published amendment")
    expect desk.texts(css(".step a")) == ["Draft, Fences", "No. 3, Higher fences"]
    desk.click("Edit instruction 1")
    desk.type("Text", "A fence may be 2 m high.")
    desk.click("Save")
    desk.click("Submit")

    tab = ward.officer.open_tab("/drafts")
    expect tab.texts(css("tbody tr"))
      == ["Fences Corrects No. 2 4 1 July 2027 Submitted Applies cleanly"]
    tab.click("Fences")
    tab.click("Publish")
    expect tab.has_text(css("dialog"), "Publishing it withdraws No. 2, for good.")
    tab.click("Publish it")

    reader = ward.architect.open_tab(tab.address())
    expect reader.texts(css(".correction")) == ["It corrects No. 2, Fences, which is withdrawn."]
    reader.click("No. 2, Fences")
    expect reader.texts(css(".badge")) == ["Withdrawn"]
    expect reader.texts(css(".record li"))[0]
      == "Withdrawn Corrected by Amendment No. 4. lena, 1 March 2027 at 18:00"
    reader.click("No. 4, Fences")
    expect reader.address() == "/amendments/4"
  })
}

test "a correction's screen follows its original's date, and says why it can't be published" {
  play(() => {
    (ward, taller) = (ward_with_fee(), replacing("2", "10 m", "12 m"))
    ward.publish_new("Taller", "2027-03-02", [taller])
    tab = ward.officer.open_tab("/drafts/{ward.correct(2, "2027-07-01", [taller]).value.id}")
    ward.postpone(2, "2027-03-03")
    wait(5s)
    expect tab.texts(css("hgroup span"))
      == ["Submitted", "To start on 1 July 2027", "· No. 2 is dated 3 March 2027"]

    address = tab.address()
    tab.close()
    why = each("No. 2 has started", "No. 2 has been withdrawn")
    if why == "No. 2 has started" { wait(30h) } else { ward.withdraw(2) }
    later = ward.officer.open_tab(address)
    expect later.has_text(css(".verdict"), why) and later.is_disabled("Publish")
  })
}

test "two drafts that only apply together name each other, while the original is pending" {
  play(() => {
    ward = ward_with_fee()
    (interim, correction) = ward.interim_fee()
    expect ward.publish_submitted(interim) fails e and e.message.starts_with("That would break")
    expect ward.publish_submitted(correction) fails e
      and e.message.starts_with("Instruction 1 wouldn't apply")
    tab = ward.drafter.open_tab("/drafts/{interim.value.id}")
    expect tab.texts(css(".partner a")) == ["Draft, Fee for 2028"]
    tab.click("Draft, Fee for 2028")
    expect tab.texts(css(".partner a")) == ["Draft, Interim fee"] and tab.count(css(".waits")) == 0

    ward.withdraw(3)
    ward.withdraw(2)
    expect ward.page(correction.value.id).relations.waits_for.is_empty()
  })
}

test "two corrections of one amendment clash, though they change only its title" {
  play(() => {
    ward = ward_with_fee()
    ward.publish_new("Fenses", "2027-07-01", fence("2 m"))
    tab = ward.drafter.open_tab("/")
    for title in ["Fences", "Fence heights"] {
      tab.visit("/amendments/2")
      tab.click("Start a correction")
      tab.click("Edit details")
      tab.type("Title", title)
      tab.click("Save")
    }

    expect tab.texts(css(".same-original a")) == ["Draft, Fences"]
    expect ward.officer.send(Server.drafts.list()).map(row => (row.verdict, row.has_clash))
      == [(:ready, true), (:ready, true)]
  })
}

test "a draft is told of a correction that would withdraw what it relies on" {
  play(() => {
    ward = ward_with_fee()
    ward.publish_new("Fences", "2027-07-01", fence("2 m"))
    _ = ward.correct(2, "2027-07-01", [inserting("5", "Fences", "A fence may be 2 m high.")])
    id = ward.draft("Higher fences", "2027-10-01", [replacing("4", "2 m", "3 m")])
    tab = ward.drafter.open_tab("/drafts/{id}")
    expect tab.texts(css(".step .eyebrow"))
      == ["Withdraws what it relies on", "1 October 2027 · Wouldn't apply"]
    expect tab.texts(css(".step a")) == ["Draft, Fences", "Draft, Higher fences"]
    expect ward.officer.send(Server.drafts.list()).map(row => row.has_clash) == [true, true]
  })
}
