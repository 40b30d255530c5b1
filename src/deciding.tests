import tasks
import server/scenarios { kill, start, wait }
import ../share/instructions { inserting, repealing, replacing }
import ./account { signed_in }
import ./main { play }
import ./people { invited }
import ./ward { empty_ward, ward_with_rules }
import ./drafting

with scenarios

test "a published draft leaves the desk, gets the next number and lasts through a restart" {
  play(() => {
    ward = ward_with_rules()
    seen = ward.submit("Taller", "2027-04-01", [replacing("2", "10 m", "12 m", times: 2)])
    expect ward.officer.send(Server.deciding.publish(seen)) == 2
    kill()
    start([])
    expect ward.titles() == ["Building Rules", "Taller"]
    expect ward.officer.send(Server.deciding.publish(seen)) fails e
      and e.message == "That draft has been published, as Amendment No. 2."
  })
}

test "a draft isn't published unless its own instructions match" {
  play(() => {
    ward = ward_with_rules()
    expect ward.publish_new("Taller", "2027-04-01", [
      repealing("3"), replacing("2", "10 m", "12 m"),
    ]) fails e
      and e.message.starts_with("Instruction 2 wouldn't apply")
      and e.message.ends_with("Those words occur twice in section 2 by then.")
    expect ward.titles() == ["Building Rules"]
  })
}

test "a repealed section's number can't be used again" {
  play(() => {
    ward = ward_with_rules()
    ward.publish_new("No signs", "2027-04-01", [repealing("3")])
    expect ward.publish_new("Roofs", "2030-04-01", [inserting("3", "Roofs", "Green.")]) fails e
      and e.message.ends_with("its number can never be reused.")
  })
}

test "a draft isn't published if it would break one that was published since it was opened" {
  play(() => {
    ward = ward_with_rules()
    seen = ward.submit("No signs", "2027-04-01", [repealing("3")])
    ward.publish_new("Larger signs", "2027-07-01", [replacing("3", "2 m²", "3 m²")])
    expect ward.officer.send(Server.deciding.publish(seen)) fails e
      and e.message.starts_with("That would break instruction 1 of Amendment No. 2")
      and e.message.ends_with("Section 3 has been repealed by then.")
  })
}

test "two officers publish clashing drafts at once, and exactly one succeeds" {
  play(() => {
    ward = ward_with_rules()
    officers = [copy ward.officer, invited("ken", :legal_officer).0]
    rivals = [
      ward.submit("No signs", "2027-04-01", [repealing("3")]),
      ward.submit("Larger signs", "2027-07-01", [replacing("3", "2 m²", "3 m²")]),
    ]

    simulate(only: [], () => {
      replies = tasks.map_index(2, i => officers[i].post_call(Server.deciding.publish(rivals[i])))
      expect replies.count(reply => reply.status() == 200) == 1
      expect replies.count(reply => reply.contains("has been repealed by then")) == 1
    })

    expect ward.titles().size == 2
  })
}

test "an amendment is published once, even if the server crashes or its disk fails" {
  set_time_limit(5m)
  play(() => {
    ward = ward_with_rules()
    publishing = Server.deciding.publish(ward.submit("No signs", "2027-04-01", [repealing("3")]))
    same_call = ward.officer.with_header("idempotency-key", "k1")
    _ = simulate(() => same_call.post_call(publishing))
    expect same_call.send(publishing) == 2
    expect ward.titles() == ["Building Rules", "No signs"]
  })
}

test "a submitted draft is locked, and what's changed after that has to be seen again" {
  play(() => {
    ward = ward_with_rules()
    seen = ward.submit("No signs", "2027-04-01", [repealing("3")])
    id = seen.value.id
    adding = Server.drafting.add_instructions(id, [repealing("2")])
    expect ward.drafter.send(adding) fails e and e.message.contains("Take it back")
    expect ward.drafter.send(Server.drafting.delete(seen)) fails e
      and e.message.contains("Take it back")

    ward.drafter.send(Server.drafting.take_back(seen))
    expect ward.officer.send(Server.deciding.publish(ward.seen(id))) fails e
      and e.message.contains("isn't submitted")
    ward.drafter.send(adding)
    ward.drafter.send(Server.drafting.submit(ward.seen(id)))
    expect ward.officer.send(Server.deciding.publish(seen)) fails e
      and e.code == "changed_elsewhere"

    ward.officer.send(Server.deciding.send_back(ward.seen(id), "Keep section 2."))
    expect ward.page(id).stage == :returned
  })
}

test "an empty draft can't be submitted" {
  play(() => {
    expect ward_with_rules().submit("Nothing", "2027-04-01", []) fails e
      and e.message == "Add an instruction first."
  })
}

test "only a drafter submits, and only a legal officer decides" {
  play(() => {
    (ward, admin) = (ward_with_rules(), signed_in("admin"))
    seen = ward.submit("No signs", "2027-04-01", [repealing("3")])
    for person in [copy ward.drafter, copy ward.architect, copy admin] {
      expect person.send(Server.deciding.publish(seen)) fails e and e.kind is :forbidden
      expect person.send(Server.deciding.open_rulebook()) fails e and e.kind is :forbidden
      expect person.send(Server.deciding.send_back(seen, "No.")) fails e and e.kind is :forbidden
    }

    for person in [copy ward.officer, copy ward.architect, admin] {
      expect person.send(Server.drafting.submit(seen)) fails e and e.kind is :forbidden
      expect person.send(Server.drafting.take_back(seen)) fails e and e.kind is :forbidden
    }
  })
}

test "the desk enters the past before the rulebook is open, and architects see it only after" {
  play(() => {
    ward = empty_ward()
    opening = Server.deciding.open_rulebook()
    expect ward.officer.send(opening) fails e and e.message == "Publish the original rules first."
    ward.publish_new("Building Rules", "1983-04-01", [inserting("1", "Signs", "No signs.")])
    ward.publish_new("Some signs", "1999-04-01", [replacing("1", "No", "Few")])
    expect ward.titles().is_empty()

    ward.officer.send(opening)
    kill()
    start([])
    expect ward.titles() == ["Building Rules", "Some signs"]
    expect ward.publish_new("Any signs", "2005-04-01", [repealing("1")]) fails e
      and e.message == "It's too late to start on 1 April 2005. The earliest start is tomorrow."
  })
}

test "a draft for tomorrow can be published until midnight in Tokyo" {
  play(() => {
    ward = ward_with_rules()
    wait(5h + 50m)
    ward.publish_new("No signs", "2027-03-02", [repealing("3")])
    wait(10m)
    expect ward.publish_new("No limits", "2027-03-02", [repealing("2")]) fails e
      and e.message.contains("too late")
  })
}
