import calls { ExportCall }
import tasks
import server/scenarios { wait }
import ../share/dates { date }
import ../share/instructions { inserting, repealing, replacing }
import ./account { signed_in }
import ./amendments
import ./main { play }
import ./people { invited }
import ./ward { Ward, ward_with_rules }

with scenarios

// Amendment No. 2 inserts section 4 on this date.
fn ward_with_roofs(starts_on: Str) -> Ward {
  ward = ward_with_rules()
  ward.publish_new("Roofs", starts_on, [inserting("4", "Roofs", "A roof is green.")])
  ward
}

fn postponing_roofs(from: Str, to: Str) -> ExportCall<()> {
  Server.postponing.postpone(
    Seen.of(Schedule { number: 2, starts_on: date(from) }),
    date(to),
    "Not ready.",
  )
}

fn start_of_roofs(ward: Ward) -> Text {
  "{ward.architect.send(Server.amendments.list())[1].starts_on}"
}

test "an amendment can be postponed as far as one that relies on it, and no further" {
  play(() => {
    ward = ward_with_roofs("2027-04-01")
    ward.publish_new("Flat roofs", "2027-07-01", [replacing("4", "green", "flat")])
    expect ward.officer.send(postponing_roofs("2027-04-01", "2027-07-02")) fails e
      and e.message.starts_with("That would break instruction 1 of Amendment No. 3")
      and e.message.ends_with("There is no section 4 by then.")
    ward.officer.send(postponing_roofs("2027-04-01", "2027-07-01"))
    expect start_of_roofs(ward) == "2027-07-01"
  })
}

test "an amendment isn't postponed to where it would itself no longer apply" {
  play(() => {
    ward = ward_with_rules()
    ward.publish_new("Roof signs", "2027-04-01", [replacing("3", "A sign", "A roof sign")])
    ward.publish_new("No signs", "2027-07-01", [repealing("3")])
    expect ward.officer.send(postponing_roofs("2027-04-01", "2027-08-01")) fails e
      and e.message.starts_with("Instruction 1 wouldn't apply")
  })
}

test "a date only moves later, from the one that the officer saw, and only until it comes" {
  play(() => {
    ward = ward_with_roofs("2027-03-02")
    expect ward.officer.send(
      postponing_roofs("2027-03-02", each("2027-03-02", "2027-03-01"))
    ) fails e and e.message == "Choose a date after 2 March 2027."
    ward.officer.send(postponing_roofs("2027-03-02", "2027-03-03"))
    expect ward.officer.send(postponing_roofs("2027-03-02", "2027-05-01")) fails e
      and e.code == "changed_elsewhere"
    wait(30h)
    expect ward.officer.send(postponing_roofs("2027-03-03", "2027-05-01")) fails e
      and e.message == "Amendment No. 2 is already in force, so it can't be postponed."
  })
}

test "one officer postpones an amendment as another publishes on top of it, and just one succeeds" {
  play(() => {
    (ward, (ken, _)) = (ward_with_roofs("2027-04-01"), invited("ken", :legal_officer))
    flat = ward.submit("Flat roofs", "2027-07-01", [replacing("4", "green", "flat")])
    simulate(only: [], () => {
      replies = tasks.map_index(2, i => {
        if i == 0 { return ken.post_call(Server.deciding.publish(flat)) }
        ward.officer.post_call(postponing_roofs("2027-04-01", "2027-10-01"))
      })

      expect replies.count(reply => reply.status() == 200) == 1
      expect replies.count(reply => reply.contains("There is no section 4 by then.")) == 1
    })

    expect (start_of_roofs(ward) == "2027-04-01") == ward.titles().has("Flat roofs")
  })
}

test "an officer postpones a submitted draft whose date has passed, and can then publish it" {
  play(() => {
    ward = ward_with_rules()
    seen = ward.submit("No signs", "2027-02-01", [repealing("3")])
    expect ward.officer.send(
      Server.postponing.postpone_draft(seen, date("2027-01-01"), "Early.")
    ) fails e and e.message == "Choose a date after 1 February 2027."
    ward.officer.send(Server.postponing.postpone_draft(seen, date("2027-04-01"), "Late."))
    expect ward.officer.send(Server.deciding.publish(ward.seen(seen.value.id))) == 2
  })
}

test "only a legal officer postpones" {
  play(() => {
    (ward, later) = (ward_with_roofs("2027-04-01"), date("2027-05-01"))
    seen = ward.submit("No signs", "2027-04-01", [repealing("3")])
    for person in [copy ward.drafter, copy ward.architect, signed_in("admin")] {
      expect person.send(postponing_roofs("2027-04-01", "2027-05-01")) fails e
        and e.kind is :forbidden
      expect person.send(Server.postponing.postpone_draft(seen, later, "No.")) fails e
        and e.kind is :forbidden
      expect person.send(Server.postponing.preview(2, later)) fails e and e.kind is :forbidden
    }
  })
}
