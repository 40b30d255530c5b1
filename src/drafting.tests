import tasks
import test_tabs { css }
import server/scenarios { kill, wait }
import ../share/instructions { repealing }
import ./account { signed_in }
import ./main { play }
import ./people { invited }
import ./ward { Ward, details, empty_ward }

with scenarios

fn sections_in(ward: Ward, id: Str) -> List<Text> {
  ward.items(id).map(item => Text(item.instruction.section))
}

test "a drafter changes, moves and removes instructions, and deletes the draft" {
  play(() => {
    ward = empty_ward()
    id = ward.draft("Repeals", "2027-04-01", [repealing("1"), repealing("2"), repealing("3")])
    items = ward.items(id)
    ward.drafter.send(Server.drafting.move_instruction(id, items[0].id, items[2].id))
    expect sections_in(ward, id) == ["2", "1", "3"]
    ward.drafter.send(Server.drafting.move_instruction(id, items[1].id, none))
    change = Edit.of(repealing("3"), repealing("4"))
    _ = ward.drafter.send(Server.drafting.change_instruction(id, items[2].id, change))
    ward.drafter.send(Server.drafting.remove_instruction(id, Seen.of(items[0])))
    expect sections_in(ward, id) == ["4", "2"]

    ward.drafter.send(Server.drafting.delete(ward.seen(id)))
    expect ward.page(id) fails e and e.message == "That draft has been deleted."
  })
}

test "a screen that's out of date can't overwrite or delete a colleague's work" {
  play(() => {
    (ward, (mei, _)) = (empty_ward(), invited("mei", :drafter))
    id = ward.draft("Repeals", "2027-04-01", [repealing("1")])
    (version, item) = (ward.seen(id), copy ward.items(id)[0])
    hers = Edit.of(item.instruction, repealing("2"))
    _ = mei.send(Server.drafting.change_instruction(id, item.id, hers))

    his = Edit.of(item.instruction, repealing("3"))
    replies = [
      ward.drafter.post_call(Server.drafting.change_instruction(id, item.id, his)),
      ward.drafter.post_call(Server.drafting.remove_instruction(id, Seen.of(item))),
      ward.drafter.post_call(Server.drafting.delete(version)),
    ]

    expect replies.all(reply => reply.contains("changed_elsewhere"))
    expect sections_in(ward, id) == ["2"]
  })
}

test "two drafters add instructions at once, and neither's is lost" {
  play(() => {
    ward = empty_ward()
    id = ward.draft("Repeals", "2027-04-01", [])
    drafters = [copy ward.drafter, invited("mei", :drafter).0]
    simulate(only: [], () => {
      _ = tasks.map_index(2, i => drafters[i].post_call(Server.drafting.add_instructions(id, [
        repealing("{i + 1}"),
      ])))
    })

    expect sections_in(ward, id).sorted() == ["1", "2"]
  })
}

test "an instruction is added once, even if it's sent again after a restart" {
  play(() => {
    ward = empty_ward()
    id = ward.draft("Repeals", "2027-04-01", [])
    same_call = ward.drafter.with_header("idempotency-key", "k1")
    same_call.send(Server.drafting.add_instructions(id, [repealing("1")]))
    kill()
    scenarios.start([])
    same_call.send(Server.drafting.add_instructions(id, [repealing("1")]))
    expect sections_in(ward, id) == ["1"]
  })
}

test "an amendment has up to 500 instructions" {
  play(() => {
    ward = empty_ward()
    id = ward.draft("Repeals", "2027-04-01", List.filled(500, repealing("1")))
    expect ward.drafter.send(Server.drafting.add_instructions(id, [repealing("2")])) fails e
      and e.message == "An amendment can have up to 500 instructions."
  })
}

test "nobody but a drafter can write drafts" {
  play(() => {
    ward = empty_ward()
    id = ward.draft("Repeals", "2027-04-01", [repealing("1")])
    (page, other) = (ward.page(id), details("Mine", "2027-05-01"))
    item = page.checked[0].item
    change = Edit.of(item.instruction, repealing("2"))
    for person in [copy ward.officer, copy ward.architect, signed_in("admin")] {
      replies = [
        person.post_call(Server.drafting.start(other)),
        person.post_call(Server.drafting.change_details(id, Edit.of(page.details, other))),
        person.post_call(Server.drafting.add_instructions(id, [repealing("2")])),
        person.post_call(Server.drafting.change_instruction(id, item.id, change)),
        person.post_call(Server.drafting.move_instruction(id, item.id, none)),
        person.post_call(Server.drafting.remove_instruction(id, Seen.of(item))),
        person.post_call(Server.drafting.delete(ward.seen(id))),
      ]

      expect replies.all(reply => reply.contains("Only a drafter can do that."))
    }
  })
}

// ## Through the page

test "a drafter starts a draft, mends its date and deletes it" with test_tabs {
  play(() => {
    tab = empty_ward().drafter.open_tab("/drafts")
    tab.click("New draft")
    tab.type("Title", "Signs")
    tab.type("Starting date", "2207-04-01")
    tab.click("Start drafting")
    expect tab.is_visible("Choose a date from 1900 to 2199.")
    tab.type("Starting date", "2027-04-01")
    tab.set_network(:lost_reply(1))
    tab.click("Start drafting")
    wait(45s)
    expect tab.is_visible("To start on 1 April 2027") and tab.is_disabled("Submit")

    tab.click("Edit details")
    tab.type("Starting date", "2027-05-01")
    tab.click("Save")
    expect tab.is_visible("To start on 1 May 2027")
    tab.click("Delete")
    tab.click("Delete it")
    expect tab.is_visible("There are no drafts on the desk.")
  })
}

test "a drafter submits a draft and takes it back, and its record says so" with test_tabs {
  play(() => {
    ward = empty_ward()
    tab = ward.drafter.open_tab("/drafts/{ward.draft("Repeals", "2027-04-01", [repealing("1")])}")
    tab.click("Submit")
    expect not tab.is_visible("Edit details")
    tab.click("Take back")
    expect tab.texts(css(".record b")) == ["Taken back", "Submitted", "Edited", "Started"]
    expect not ward.officer.open_tab("/drafts").is_visible("New draft")
  })
}

test "a draft's record has one line for each person's run of edits" with test_tabs {
  play(() => {
    (ward, (mei, _)) = (empty_ward(), invited("mei", :drafter))
    id = ward.drafter.send(Server.drafting.start(details("Repeals", "2027-04-01")))
    daichi = ward.drafter
    for person in [daichi, daichi, mei, mei, daichi] {
      person.send(Server.drafting.add_instructions(id, [repealing("1")]))
    }

    expect daichi.open_tab("/drafts/{id}").texts(css(".record li")) == [
      "Edited daichi, 1 March 2027",
      "Edited mei, 1 March 2027",
      "Edited daichi, 1 March 2027",
      "Started daichi, 1 March 2027",
    ]
  })
}
