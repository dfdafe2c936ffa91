// The scenes' calendar. These dates are in 2027, and are written as the API writes them.
import json
import time { Date }
import server/scenarios { move_clock }

pub fn june(day: Int) -> Text { "2027-06-{day.zero_pad(2)}" }

pub fn july(day: Int) -> Text { "2027-07-{day.zero_pad(2)}" }

// The time of day stays as it is.
pub fn move_clock_to(date: Str) {
  target = Date.parse(date) else panic("it isn't a date")
  move_clock(24h * time.days_between(time.date(Clock.now()), target))
}

pub fn stay_json(check_in: Str, check_out: Str) -> Text {
  json.object().put("check_in", check_in).put("check_out", check_out).finish()
}
