import ../share/dates { date }
import ../share/instructions { inserting, repealing, replacing }

pub fn numbered(number: Int, starts_on: Str, instructions: List<Instruction>) -> Amendment {
  citation = Citation {
    reference: :published(number),
    title: "No. {number}",
    starts_on: date(starts_on),
  }

  Amendment { citation, instructions }
}

pub fn original() -> Amendment {
  numbered(1, "2020-04-01", [
    inserting("1", "Height", "At most 10 m."),
    inserting("2", "Signs", "No signs."),
  ])
}

fn height_on(amendments: [Amendment], day: Str) -> Text? {
  wording_on(amendments, date(day)).section("1")?.text
}

test "amendments apply from their starting dates, whatever order they were published in" {
  amendments = [
    original(),
    numbered(2, "2027-07-01", [replacing("1", "12 m", "15 m")]),
    numbered(3, "2027-04-01", [replacing("1", "10 m", "12 m")]),
  ]

  expect all_apply(amendments)
  expect height_on(amendments, "2020-03-31") is none
  expect height_on(amendments, each("2020-04-01", "2027-03-31")) == "At most 10 m."
  expect height_on(amendments, each("2027-04-01", "2027-06-30")) == "At most 12 m."
  expect height_on(amendments, each("2027-07-01", "9999-12-31")) == "At most 15 m."
}

test "of two that start on one day, the first to be published applies first" {
  first = numbered(2, "2027-04-01", [replacing("1", "10 m", "12 m")])
  second = numbered(3, "2027-04-01", [replacing("1", "12 m", "15 m")])
  expect height_on([original(), first, second], "2027-04-01") == "At most 15 m."
  expect not all_apply([original(), second, first])
}

test "an amendment's own instructions apply in the order that they're written" {
  (reword, repeal) = (replacing("2", "No", "Few"), repealing("2"))
  expect all_apply([original(), numbered(2, "2027-04-01", [reword, repeal])])
  expect not all_apply([original(), numbered(2, "2027-04-01", [repeal, reword])])
}

expect all_apply([]) and height_on([], "2027-04-01") is none
