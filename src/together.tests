import tasks
import test_tabs { BrowserTab, css }
import server/scenarios { wait }
import ../share/instructions { inserting, repealing, replacing }
import ./account { signed_in }
import ./drafting
import ./main { play }
import ./people { invited }
import ./ward { Ward, fence, ward_with_fee, ward_with_fense, ward_with_taller_houses }

with scenarios, test_tabs

fn stages(ward: Ward) -> List<Text> {
  ward.officer.send(Server.drafts.list()).map(row => Text(row.stage.name))
}

test "an interim fee is published with a correction, once the officer has seen both as they are" {
  play(() => {
    ward = ward_with_fee()
    (interim, correction) = ward.interim_fee()
    plan = ward.plan([correction, interim])
    expect plan.objection is none
    expect plan.planned.map(it => (it.number, it.original?.reference))
      == [(4, some(:published(2))), (5, none)]

    id = correction.value.id
    ward.drafter.send(Server.drafting.take_back(correction))
    expect ward.plan([interim, correction]).objection
      == "“Fee for 2028” is with the drafters, and isn't submitted."
    expect ward.publish_together([interim, ward.seen(id)]) fails e
      and e.message.contains("isn't submitted")
    ward.drafter.send(Server.drafting.submit(ward.seen(id)))
    expect ward.publish_together([interim, correction]) fails e and e.code == "changed_elsewhere"
    expect stages(ward) == ["submitted", "submitted"]
      and ward.statuses() == [:in_force, :upcoming, :upcoming]

    expect ward.publish_together([ward.seen(id), interim]) == [4, 5]
    expect ward.titles()[3..] == ["Fee for 2028", "Interim fee"] and stages(ward).is_empty()
    for (day, fee) in [
      ("2027-05-31", "1,000"), ("2027-06-01", "1,200"), ("2028-04-01", "1,500"),
      ("2029-04-01", "2,000"),
    ] {
      expect ward.text("1", day) == "The fee is {fee} yen."
    }
  })
}

test "on one day, the officer's order is the order that they apply in" {
  play(() => {
    ward = ward_with_fense("2027-07-01")
    spelling = ward.correct(2, "2027-07-01", fence("2 m"))
    expect ward.publish_submitted(spelling) fails e
      and e.message.starts_with("That would break instruction 1 of Amendment No. 3")
    height = ward.correct(3, "2027-07-01", [replacing("4", "2 m", "3 m")])
    expect ward.publish_together([height, spelling]) fails e
      and e.message.starts_with("Instruction 1 of the draft “Higher fences” wouldn't apply")
    expect ward.publish_together([spelling, height]) == [4, 5]
    expect ward.statuses() == [:in_force, :withdrawn, :withdrawn, :upcoming, :upcoming]
    expect ward.text("4", "2027-07-01") == "A fence may be 3 m high."
  })
}

test "nothing is published if one draft's original or its own date has come" {
  play(() => {
    (ward, taller) = (ward_with_fee(), replacing("2", "10 m", "12 m"))
    ward.publish_new("Taller", "2027-03-02", [taller])
    correction = ward.correct(2, "2027-07-01", [taller])
    repeal = ward.submit("No signs", "2027-07-01", [repealing("3")])
    fences = ward.submit("Fences", "2027-03-02", fence("2 m"))
    expect ward.plan([repeal, correction, fences]).objection is none
    wait(6h)
    expect ward.publish_together([repeal, correction]) fails e
      and e.message
        == "“Taller” can't be published. Amendment No. 2 is already in force, so it can't be corrected."
    expect ward.publish_together([repeal, fences]) fails e
      and e.message.starts_with("“Fences” can't be published. It's too late")
    expect stages(ward) == ["submitted", "submitted", "submitted"]
      and ward.statuses() == [:in_force, :in_force]
  })
}

test "two corrections of one amendment are refused together, even if both would apply" {
  play(() => {
    ward = ward_with_fee()
    ward.publish_new("Fences", "2027-07-01", fence("2 m"))
    other = if each(true, false) { fence("2 m") } else { [repealing("3")] }
    expect ward.publish_together([
      ward.correct(2, "2027-07-01", fence("2 m")),
      ward.correct(2, "2027-07-01", other),
    ]) fails e
      and e.message == "Two of these correct Amendment No. 2, and only one can be published."
  })
}

test "only a legal officer publishes together, two to ten drafts that are each named once" {
  play(() => {
    ward = ward_with_fee()
    all = List.filled_by(11, at => ward.submit("Fee", "2027-07-01", [replacing("1", "fee", "fee")]))
    for count in [0, 1, 11] {
      expect ward.publish_together(all[..count]) fails e and e.message == count_rule
    }

    expect ward.publish_together([all[0], all[1], all[0]]) fails e
      and e.message == "Name each draft just once."
    for person in [copy ward.drafter, copy ward.architect, signed_in("admin")] {
      other = Ward { ..ward, officer: person }
      expect other.publish_together(all[..2]) fails e and e.kind is :forbidden
      expect other.plan(all[..2]) fails e and e.kind is :forbidden
    }

    expect ward.publish_together(all[..10]) == [2, 3, 4, 5, 6, 7, 8, 9, 10, 11]
  })
}

test "the preview blames the drafts for what's published, and not for each other's slips" {
  play(() => {
    ward = ward_with_fense("2027-10-01")
    faults = ward.plan([
      ward.submit("Homes", "2027-04-01", [replacing("2", "house", "home")]),
      ward.submit("Taller", "2027-05-01", [replacing("2", "11 m", "12 m")]),
      ward.correct(2, "2027-07-01", [inserting("5", "Fences", "Low.")]),
    ]).faults.shown
    expect faults.map(fault => fault.step.source.title) == ["Taller", "Higher fences"]
    expect faults[0].cause is none and faults[1].cause is some(:withdrawn_by(_))
  })
}

test "nobody reads half of it, even if the server crashes or its disk fails" {
  set_time_limit(5m)
  play(() => {
    ward = ward_with_fee()
    (interim, correction) = ward.interim_fee()
    publishing =
      Server.together.publish(Seen.of([correction.value, interim.value]), ward.shown([correction]))
    same_call = ward.officer.with_header("idempotency-key", "k1")
    _ = simulate(() => same_call.post_call(publishing))
    expect (ward.statuses(), stages(ward).size) is ([:in_force, :upcoming, :upcoming], 2)
      | ([:in_force, :withdrawn, :upcoming, :upcoming, :upcoming], 0)
    expect same_call.send(publishing) == [4, 5]
    expect ward.statuses() == [:in_force, :withdrawn, :upcoming, :upcoming, :upcoming]
  })
}

test "two officers publish the same pair as an architect reads, who sees all of it or none" {
  play(() => {
    ward = ward_with_fee()
    (interim, correction) = ward.interim_fee()
    people = [copy ward.officer, invited("ken", :legal_officer).0]
    orders: List<List<Version>> = [
      [correction.value, interim.value],
      [interim.value, correction.value],
    ]
    shown = ward.shown([correction])
    simulate(only: [], () => {
      succeeded = tasks.map_index(3, i => {
        if i < 2 {
          return people[i].post_call(Server.together.publish(Seen.of(orders[i]), shown)).status()
            == 200
        }

        expect ward.statuses() is [:in_force, :upcoming, :upcoming]
          | [:in_force, :withdrawn, :upcoming, :upcoming, :upcoming]
        false
      })

      expect succeeded.count(it => it) == 1
    })

    expect ward.statuses().size == 5
  })
}

// ## On the page

fn look_at_both(ward: Ward) -> BrowserTab {
  tab = ward.officer.open_tab("/drafts")
  expect tab.is_disabled("Publish together…")
  tab.click(css("tbody tr:first-child input"))
  expect tab.is_disabled("Publish together…")
  tab.click(css("tbody tr:last-child input"))
  tab.click("Publish together…")
  tab
}

fn screen_for(ward: Ward, chosen: [Seen<Version>]) -> BrowserTab {
  ward.officer.open_tab("/together?drafts={chosen.map(seen => seen.value.id).join(",")}")
}

fn move_up(tab: BrowserTab, title: Str) {
  tab.press_in("Move {title}", "space")
  tab.press("arrowup")
  tab.press("space")
}

test "an officer chooses drafts, sees what their order would break, and publishes them in another" {
  play(() => {
    ward = ward_with_fense("2027-07-01")
    _ = ward.correct(3, "2027-07-01", [replacing("4", "2 m", "3 m")])
    _ = ward.correct(2, "2027-07-01", fence("2 m"))
    expect not ward.drafter.open_tab("/drafts").is_visible("Publish together…")
    tab = look_at_both(ward)
    expect tab.texts(css(".planned p")) == [
      "No. 4 Higher fences, from 1 July 2027",
      "Withdraws No. 3, Higher fences, dated 1 July 2027",
      "No. 5 Fences, from 1 July 2027",
      "Withdraws No. 2, Fences, dated 1 July 2027",
    ]
    expect tab.texts(css(".step a")) == ["Draft, Higher fences", "Draft, Fences"]
    expect tab.texts(css("ins")) == ["Fences A fence may be 2 m high."]
    expect tab.is_disabled("Publish together")

    move_up(tab, "Fences")
    expect tab.is_visible("Every instruction of every amendment would apply.")
    tab.click("Publish together")
    tab.set_network(each(:ok, :lost_reply(1)))
    tab.click("Publish them")
    wait(45s)
    expect tab.address() == "/amendments" and ward.titles()[3..] == ["Fences", "Higher fences"]
  })
}

test "a draft that's submitted again behind the screen has to be looked at afresh" {
  play(() => {
    ward = ward_with_fee()
    (_, correction) = ward.interim_fee()
    tab = look_at_both(ward)
    ward.drafter.send(Server.drafting.take_back(correction))
    wait(each(0s, 5s))
    ward.drafter.send(Server.drafting.submit(ward.seen(correction.value.id)))
    wait(5s)
    if each(false, true) { move_up(tab, "Fee for 2028") }
    tab.click("Publish together")
    tab.click("Publish them")
    expect tab.has_text(css("body"), "has changed since") and stages(ward).size == 2

    tab.click("Publish together")
    tab.click("Publish them")
    expect ward.statuses() == [:in_force, :withdrawn, :upcoming, :upcoming, :upcoming]
  })
}

test "the question gives both dates of each correction that has moved, in the officer's order" {
  play(() => {
    (ward, higher) = (ward_with_taller_houses(), replacing("1", "1,000", "1,200"))
    ward.publish_new("Fee", "2027-10-01", [higher])
    tab = screen_for(ward, [
      ward.correct(3, "2027-11-01", [higher]),
      ward.correct(2, "2027-06-01", [replacing("2", "10 m", "12 m")]),
    ])

    tab.click("Publish together")
    expect tab.texts(css("dialog h2, dialog p")) == [
      "Publish these 2 drafts?",
      "Once published, they can't be reworded, and whatever they correct is withdrawn for good. No. 3 is dated 1 October 2027, but its correction “Fee” starts on 1 November 2027. No. 2 is dated 1 July 2027, but its correction “Taller houses” starts on 1 June 2027.",
    ]

    tab.click("Publish them")
    expect tab.has_text(css("body"), "Published as No. 4, No. 5.")
    expect ward.titles()[3..] == ["Fee", "Taller houses"]
    expect ward.text("2", "2027-06-01") == "A house may be 12 m high."
    expect ward.text("1", "2027-10-31") == "The fee is 1,000 yen."
    expect ward.text("1", "2027-11-01") == "The fee is 1,200 yen."
  })
}

test "a correction is blamed for withdrawing what's relied on, alone or together" {
  play(() => {
    ward = ward_with_taller_houses()
    ward.publish_new("Taller still", "2027-10-01", [replacing("2", "12 m", "15 m")])
    correction = ward.correct(2, "2027-07-01", [replacing("1", "1,000", "1,200")])
    alone = ward.officer.open_tab("/drafts/{correction.value.id}")
    expect alone.texts(css(".verdict b")) == ["Would break a published amendment."]

    signs = ward.submit("Signs", "2027-08-01", [inserting("3", "Signs", "No signs.")])
    with_signs = screen_for(ward, [signs, correction])
    expect with_signs.is_disabled("Publish together")
    for tab in [alone, with_signs] {
      expect tab.texts(css(".conflict .step p, .conflict .mismatch")) == [
        "Withdraws what it relies on",
        "Draft, Taller houses",
        "1 October 2027 · Wouldn't apply",
        "No. 3, Taller still, instruction 1",
        "In section 2, replace “12 m” (occurring once) with “15 m”.",
        "Those words aren't in section 2 by then.",
      ]
    }
  })
}

test "a long draft's first 50 instructions are shown, with a link to them all" {
  play(() => {
    ward = ward_with_taller_houses()
    long = ward.submit(
      "Long",
      "2027-10-01",
      List.filled_by(51, at => inserting("{at + 3}", "Signs", "No signs.")),
    )
    fee = ward.submit("Fee", "2027-10-01", [replacing("1", "1,000", "1,200")])
    tab = screen_for(ward, [long, fee])
    expect tab.count(css("section:first-of-type .instruction")) == 50
    expect tab.count(css("section:last-of-type .instruction")) == 1
    expect tab.texts(css(".unshown")) == ["Only 50 of the 51 are shown. Read them all."]

    tab.click("Read them all")
    expect tab.address() == "/drafts/{long.value.id}" and tab.count(css(".instruction")) == 51
  })
}
