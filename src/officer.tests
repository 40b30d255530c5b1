// A legal officer decides on the page.
import test_tabs { css }
import server/scenarios { becomes_true, wait }
import ../share/instructions { inserting, repealing, replacing }
import ./drafting
import ./main { play }
import ./people { invited }
import ./ward { empty_ward, ward_with_rules }

with scenarios, test_tabs

test "an officer publishes the original rules and opens the rulebook, which an architect then sees" {
  play(() => {
    ward = empty_ward()
    id = ward.submit("Building Rules", "1983-04-01", [
      inserting("1", "Signs", "No signs."),
    ]).value.id
    (tab, reader) = (ward.officer.open_tab("/drafts/{id}"), ward.architect.open_tab("/"))
    desk = ward.drafter.open_tab("/drafts/{id}")
    expect not desk.is_visible("Publish") and not desk.is_visible("Open the rulebook")
    tab.click("Publish")
    tab.set_network(each(:ok, :lost_reply(1)))
    tab.click("Publish it")
    wait(45s)
    expect tab.address() == "/amendments/1"
    expect reader.is_visible("There are no rules to read yet")

    tab.click("Open the rulebook")
    tab.click("Open it")
    expect becomes_true(5s, () => reader.is_visible("No signs."))
    expect tab.count(css(".opening")) == 0 and ward.titles() == ["Building Rules"]
  })
}

test "an officer whose Publish is overtaken by a colleague's is shown what it would break" {
  play(() => {
    ward = ward_with_rules()
    id = ward.submit("No signs", "2027-04-01", [repealing("3")]).value.id
    tab = invited("ken", :legal_officer).0.open_tab("/drafts/{id}")
    tab.click("Publish")
    tab.set_network(:late_request(2s))
    tab.click("Publish it")
    ward.publish_new("Larger signs", "2027-07-01", [replacing("3", "2 m²", "3 m²")])
    expect becomes_true(
      10s,
      () => tab.has_text(css("body"), "That would break instruction 1 of Amendment No. 2"),
    )
    expect tab.is_disabled("Publish") and tab.count(css(".conflict")) == 1
    expect ward.titles() == ["Building Rules", "Larger signs"]
  })
}

test "a draft that changes behind the question isn't published" {
  play(() => {
    ward = ward_with_rules()
    id = ward.submit("No signs", "2027-04-01", [repealing("3")]).value.id
    tab = ward.officer.open_tab("/drafts/{id}")
    tab.click("Publish")
    ward.drafter.send(Server.drafting.take_back(ward.seen(id)))
    wait(5s)
    ward.drafter.send(Server.drafting.add_instructions(id, [repealing("2")]))
    ward.drafter.send(Server.drafting.submit(ward.seen(id)))
    wait(5s)

    // The question went when the draft was taken back, and the next try is stopped once.
    expect not tab.is_visible("Publish it")
    tab.click("Publish")
    tab.click("Publish it")
    expect tab.has_text(css("body"), "has changed since")
    expect ward.titles() == ["Building Rules"]
  })
}

test "an officer postpones a draft past its conflict, and returns it with a reason" {
  play(() => {
    ward = ward_with_rules()
    ward.publish_new("Larger signs", "2027-07-01", [replacing("3", "2 m²", "3 m²")])
    id = ward.submit("No signs", "2027-04-01", [repealing("3")]).value.id
    tab = ward.officer.open_tab("/drafts/{id}")
    tab.click("Postpone")
    tab.type("New starting date", "2028-04-01")
    tab.type("Reason", "After No. 2.")
    tab.click("Postpone it")
    expect tab.is_enabled("Publish")
    tab.click("Return")
    tab.type("Reason", "Ask the shops first.")
    tab.click("Return it")
    expect not tab.is_visible("Publish") and not tab.is_visible("Add an instruction")

    desk = ward.drafter.open_tab("/drafts/{id}")
    expect desk.texts(css(".record b"))[..2] == ["Returned", "Postponed to 1 April 2028"]
    expect desk.texts(css(".record p")) == ["Ask the shops first.", "After No. 2."]
  })
}

test "an officer sees what a later date would break, and an architect sees the postponement" {
  play(() => {
    ward = ward_with_rules()
    ward.publish_new("Roofs", "2027-04-01", [inserting("4", "Roofs", "A roof is green.")])
    ward.publish_new("Flat roofs", "2027-07-01", [replacing("4", "green", "flat")])
    (tab, reader) =
      (ward.officer.open_tab("/amendments/2"), ward.architect.open_tab("/?date=2027-05-31"))
    expect reader.is_visible("A roof is green.")

    tab.click("Postpone")
    tab.type("Reason", "The subsidy isn't ready.")
    tab.type("New starting date", "2027-03-15")
    expect tab.is_visible("Choose a date after 1 April 2027.")
    tab.type("New starting date", "2027-08-01")
    expect tab.is_visible("That date would break 1 published instruction.")
      and tab.is_disabled("Postpone it")
    expect tab.texts(css(".step a")) == ["No. 3, Flat roofs", "No. 2, Roofs"]
    expect tab.texts(css(".step .eyebrow"))
      == ["1 July 2027 · Wouldn't apply", "1 August 2027 · Comes too late"]

    tab.type("New starting date", "2027-06-01")
    tab.click("Postpone it")
    expect tab.is_visible("From 1 June 2027")
    expect becomes_true(5s, () => not reader.is_visible("A roof is green."))
    reader.visit("/amendments/2")
    expect reader.texts(css(".record b"))
      == ["Postponed from 1 April 2027 to 1 June 2027", "Published"]
    expect reader.is_visible("The subsidy isn't ready.") and not reader.is_visible("Postpone")
    tab.visit("/amendments/1")
    expect not tab.is_visible("Postpone")
  })
}

test "a postponement is blamed for what it breaks, though an older amendment took the same words" {
  play(() => {
    ward = ward_with_rules()
    ward.publish_new("Smaller signs", "2027-04-01", [replacing("3", "2 m²", "1 m²")])
    ward.publish_new("Signs as before", "2030-04-01", [replacing("3", "1 m²", "2 m²")])
    ward.publish_new("Larger signs", "2031-04-01", [replacing("3", "2 m²", "3 m²")])
    tab = ward.officer.open_tab("/amendments/3")
    tab.click("Postpone")
    tab.type("New starting date", "2032-04-01")
    expect tab.texts(css(".step a")) == ["No. 4, Larger signs", "No. 3, Signs as before"]
  })
}
