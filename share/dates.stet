// Days as the ward counts and writes them.
import time { Date }

// This catches a slip such as 2207 for 2027.
pub type StartDate = Date where 1900 <= it.year <= 2199, "Choose a date from 1900 to 2199."

// Japan is nine hours ahead of UTC all year.
pub fn day_in_tokyo(moment: Moment) -> Date {
  spec days = (moment.ms() + 9 * 3_600_000).floor_div(86_400_000)
  claim if 0 <= moment.ms() and days <= 2_932_896 { result.day_number() == days }  // 1970 to 9999

  time.date(moment + 9h)
}

// Such as 09:05.
pub fn time_in_tokyo(moment: Moment) -> Text {
  clock = time.time_of_day(moment + 9h)
  "{clock.hour.zero_pad(2)}:{clock.minute.zero_pad(2)}"
}

pub fn written(day: Date) -> Text { "{day.day} {time.month_names[day.month - 1]} {day.year}" }
