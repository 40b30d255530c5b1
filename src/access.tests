import calls { Edit, Seen }
import server/access_test { Customer }
import server/scenarios { anonymous }
import server/two_worlds
import ../share/dates { date }
import ./deciding
import ./postponing
import ../share/instructions { inserting, repealing, replacing }
import ./ward { Ward, details, empty_ward, ward_with_rules }
import ./account { joined, signed_in }
import ./main { play }
import ./people { invited }
import ./amendments { Schedule }
import ./drafting
import ./drafts { Version }
import ./together

// This fails if a user can see or change what's another's, or use what isn't for their role. It
// finds each export by itself.
test "each route keeps users apart" with scenarios {
  set_time_limit(5m)
  access_test.run(play, set_up_users, [
    :shared("/_calls/account/join"),
    :shared("/_calls/reset/*"),
    :shared("/_calls/amendments/*"),
    :shared("/_calls/history/*"),
    :shared("/_calls/reading/*"),
  ])
}

// The test above lets a `:shared` route send anything. This one plays a scene twice, changing only
// a secret, and fails if any route then sends an outsider something different.
test "only an admin can tell what someone's email address is" with scenarios {
  set_time_limit(5m)
  two_worlds.run(play, worlds => {
    (admin, (bo, _)) = (signed_in("admin"), invited("bo"))
    _ = worlds.secretly_either(
      owner: admin,
      outsiders: [bo, anonymous()],
      () => admin.post_call(Server.people.invite("Ann", "ann@example.com", :architect)),
      () => admin.post_call(Server.people.invite("Ann", "amy@example.com", :architect)),
    )
  })
}

test "nobody outside the desk can tell that there's a draft" with scenarios {
  set_time_limit(5m)
  two_worlds.run(play, worlds => {
    ward = empty_ward()
    _ = worlds.secretly(
      owner: ward.drafter,
      outsiders: [copy ward.architect, signed_in("admin"), anonymous()],
      () => ward.drafter.post_call(Server.drafting.start(details("Towers", "2027-04-01"))),
    )
  })
}

test "a draft that would change the open rulebook leaves no trace in it" with scenarios {
  set_time_limit(5m)
  two_worlds.run(play, worlds => {
    ward = ward_with_rules()
    ward.publish_new("Larger signs", "2027-07-01", [replacing("3", "2 m²", "3 m²")])
    page = worlds.secretly(
      owner: ward.drafter,
      outsiders: [copy ward.architect, signed_in("admin"), anonymous()],
      () => {
        seen = ward.submit("Towers", "2027-04-01", [
          replacing("2", "10 m", "90 m", times: 2),
          repealing("3"),
          inserting("4", "Towers", "Tall."),
        ])

        _ = ward.correct(2, "2027-04-01", [replacing("3", "2 m²", "9 m²")])
        ward.officer.send(Server.postponing.postpone_draft(seen, date("2027-05-01"), "Not ready."))
        ward.drafter.post_call(Server.drafts.one(seen.value.id))
      },
    )

    version = Version { id: page.text_at("version.id"), revision: page.int_at("version.revision") }
    try_to_change(ward, version, page.text_at("checked.1.item.id"))

    // What's published afterward gets the same number and the same record.
    ward.publish_new("Roofs", "2027-06-01", [inserting("4", "Roofs", "Green.")])
  })
}

test "nobody outside the desk can tell what's published, until the rulebook is open"
    with scenarios {
  set_time_limit(5m)
  two_worlds.run(play, worlds => {
    ward = empty_ward()
    _ = worlds.secretly(
      owner: ward.drafter,
      outsiders: [copy ward.architect, signed_in("admin"), anonymous()],
      () => {
        ward.publish_new("Building Rules", "1983-04-01", [inserting("1", "Signs", "No signs.")])
        ward.publish_new("Some signs", "2027-04-01", [replacing("1", "No", "Few")])
        ward.postpone(2, "2027-05-01")
        ward.withdraw(2)
        ward.drafter.post_call(Server.amendments.one(2))
      },
    )

    try_to_change(ward, Version { id: "none", revision: 1 }, "none")
  })
}

// These are the writes whose arguments two_worlds can't make up.
fn try_to_change(ward: Ward, version: Version, item_id: Str) {
  change = Edit.of(repealing("3"), repealing("1"))
  for outsider in [copy ward.architect, signed_in("admin"), anonymous()] {
    _ = outsider.post_call(Server.drafting.change_instruction(version.id, item_id, change))
    _ = outsider.post_call(Server.drafting.take_back(Seen.of(version)))
  }
}

// This is called for each of two users, on one server. If the test can't make an export work, it
// prints a line to add here, and a release waits for that.
fn set_up_users(name: Str) -> Customer {
  (user, signed_out, admin) = (joined(name), joined("old-{name}"), signed_in("admin"))
  expect signed_out.post("/_calls/sign_out", "").status() == 204
  ((drafter, _), (leaver, leaver_id)) =
    (invited("drafter-{name}", :drafter), invited("left-{name}", :drafter))
  ward = Ward { drafter, officer: invited("officer-{name}", :legal_officer).0, architect: user }
  work_on_a_draft(ward, name)
  publish_and_postpone(ward, name)
  Customer {
    people: [user],
    staff: [copy admin, copy ward.drafter, copy ward.officer],
    staff_only: [
      "/_calls/people/*", "/_calls/drafting/*", "/_calls/drafts/*", "/_calls/deciding/*",
      "/_calls/postponing/*", "/_calls/withdrawing/*", "/_calls/together/*",
    ],
    refused: [
      (signed_out, "/_calls/account/me"),
      (
        ward.drafter,
        "/_calls/people/* /_calls/deciding/* /_calls/postponing/* /_calls/withdrawing/* /_calls/together/*",
      ),
      (ward.officer, "/_calls/people/* /_calls/drafting/*"),
      (
        admin,
        "/_calls/deciding/* /_calls/postponing/* /_calls/withdrawing/* /_calls/together/* /_calls/drafting/* /_calls/drafts/*",
      ),
    ],
    leavers: [(leaver, admin.new_call(Server.people.set_disabled(leaver_id, true)))],
  }
}

// This sends the calls that the test can't make up by itself.
fn work_on_a_draft(ward: Ward, name: Str) {
  id = ward.draft("A draft for {name}", "2027-04-01", [repealing("1"), repealing("2")])
  items = ward.items(id)
  change = Edit.of(repealing("1"), repealing("3"))
  _ = ward.drafter.send(Server.drafting.change_instruction(id, items[0].id, change))
  ward.drafter.send(Server.drafting.move_instruction(id, items[1].id, items[0].id))
  _ = ward.submit("Roofs for {name}", "2027-04-01", [inserting("{name.size}", "Roofs", "Green.")])
}

fn publish_and_postpone(ward: Ward, name: Str) {
  seen =
    ward.submit("Walls for {name}", "2027-04-01", [inserting("{name.size}-2", "Walls", "Low.")])
  number = ward.officer.send(Server.deciding.publish(seen))
  ward.open_rulebook()
  ward.postpone(number, "2027-04-02")
  ward.publish_new("Gates for {name}", "2027-04-01", [inserting("{name.size}-3", "Gates", "Low.")])
  ward.withdraw(number + 1)
  _ = ward.start_correction(number)
  pair = [4, 5].map(branch => {
    ward.submit("Paths for {name}", "2027-04-01", [
      inserting("{name.size}-{branch}", "Paths", "Wide."),
    ])
  })

  last =
    ward.submit("Ramps for {name}", "2027-04-01", [inserting("{name.size}-6", "Ramps", "Low.")])

  // These drafts correct nothing, so the server ignores `shown`. It's sent because the test only
  // tries an optional input once it has seen a request work with it, and it wants a list of two.
  shown = [1, 2].map(original => Schedule { number: original, starts_on: date("2027-04-01") })
  _ = ward.plan(pair)
  _ = ward.officer.send(Server.together.publish(Seen.of(pair.map(it => it.value)), shown))
  _ = ward.officer.send(Server.deciding.publish(last, shown))
}
