import ../share/shifts { march }
import ./rule_helpers { broken_rule, broken_rule_in, link_to_ann, sample_state }

test "only staff can set someone else's name" {
  rule = "only staff can set someone else's name"
  (who, expected) = each(("ann", ""), ("bo", rule), ("clerk", ""))
  expect broken_rule(who, db => db.names.put("ann's account", "Ann")) == expected
}

test "only the office changes a pitch, and none is removed" {
  rule = "only the office changes a pitch, and none is removed"
  closed = Pitch { name: "Old station", area: "", note: "", is_closed: true }
  id = each("station", "new")
  expect broken_rule("clerk", db => db.pitches.put(id, closed)) == ""
  expect broken_rule("ann", db => db.pitches.put(id, closed)) == rule
  expect broken_rule("clerk", db => db.pitches.remove("station")) == rule
}

test "only the office changes a vendor, and none is removed" {
  rule = "only the office changes a vendor, and none is removed"
  renamed = Vendor { name: "Annie", badge: "" }
  id = each("ann", "new")
  expect broken_rule("clerk", db => db.vendors.put(id, renamed)) == ""
  expect broken_rule("ann", db => db.vendors.put(id, renamed)) == rule
  expect broken_rule("clerk", db => db.vendors.remove("ann")) == rule
}

test "nobody changes the vendor that their account is linked to" {
  who = each("clerk", "office")
  var promoted = sample_state()
  link_to_ann(edit promoted, who)
  ann = promoted.vendors.get("ann") else panic("she's in the sample")
  changed = each(
    Vendor { ..ann, badge: "7" },
    Vendor { ..ann, has_left: true },
    Vendor { ..ann, account_id: none },
  )
  expect broken_rule_in(promoted, who, db => db.vendors.put("ann", changed))
    == "nobody changes the vendor that their account is linked to"
  expect broken_rule(who, db => db.vendors.put("ann", changed)) == ""
}

test "only an admin changes the house rules" {
  rule = "only an admin changes the house rules"
  expect broken_rule("office", db => { db.zone = "Europe/Dublin" }) == ""
  expect broken_rule("clerk", db => { db.zone = "Europe/Dublin" }) == rule
  expect broken_rule("clerk", db => { db.periods.recent_days = 7 }) == rule
}

test "today is the date in the book's time zone" {
  late_on_monday = march(1).start_of_day() + 23h
  expect State {}.today(late_on_monday) == Today { date: march(1), hour: 23 }
  expect State { zone: "Asia/Tokyo" }.today(late_on_monday) == Today { date: march(2), hour: 8 }
}

fn wall_clock(zone: Str, utc: Str) -> Text {
  today = State { zone }.today(time.parse("{utc}:00Z") else panic("that isn't a time"))
  "{today.date} {today.hour}h"
}

test wall_clock {
  // London skips 1:00 on 28 March, so that day's morning and its end come an hour sooner.
  "Europe/London", "2027-03-27T06:00"       => "2027-03-27 6h"
  "Europe/London", "2027-03-28T00:59"       => "2027-03-28 0h"
  "Europe/London", "2027-03-28T01:00"       => "2027-03-28 2h"
  "Europe/London", "2027-03-28T06:00"       => "2027-03-28 7h"
  "Europe/London", "2027-03-28T22:59"       => "2027-03-28 23h"
  "Europe/London", "2027-03-28T23:00"       => "2027-03-29 0h"

  // It has 1:00 twice on 31 October.
  "Europe/London", "2027-10-30T23:00"       => "2027-10-31 0h"
  "Europe/London", "2027-10-31T00:59"       => "2027-10-31 1h"
  "Europe/London", "2027-10-31T01:00"       => "2027-10-31 1h"
  "Europe/London", "2027-10-31T06:59"       => "2027-10-31 6h"
  "Europe/London", "2027-10-31T23:59"       => "2027-10-31 23h"

  // Santiago changes at midnight, so the date depends on it too.
  "America/Santiago", "2027-04-04T02:59"    => "2027-04-03 23h"
  "America/Santiago", "2027-04-04T03:00"    => "2027-04-03 23h"
  "America/Santiago", "2027-04-04T04:00"    => "2027-04-04 0h"
  "America/Santiago", "2027-09-05T03:59"    => "2027-09-04 23h"
  "America/Santiago", "2027-09-05T04:00"    => "2027-09-05 1h"

  // Lord Howe Island moves by half an hour on 3 October.
  "Australia/Lord_Howe", "2027-10-01T20:29" => "2027-10-02 6h"
  "Australia/Lord_Howe", "2027-10-01T20:30" => "2027-10-02 7h"
  "Australia/Lord_Howe", "2027-10-02T19:59" => "2027-10-03 6h"
  "Australia/Lord_Howe", "2027-10-02T20:00" => "2027-10-03 7h"
}

test "the next midnight is the first moment of a later day, even as the clocks change" {
  db = State {
    zone: each(
      "Europe/London",
      "America/Santiago",
      "America/Havana",
      "America/Nuuk",
      "Australia/Lord_Howe",
    ),
  }

  for day in [14, 28, 35, 189, 217, 245, 252] {
    for hour in -24..=24 {
      now = march(day).start_of_day() + 1h * hour
      (date, midnight) = (db.today(now).date, db.next_midnight(now))
      expect now < midnight and db.today(midnight - 1ms).date == date
      expect db.today(midnight).date == days_after(date, 1)
    }
  }
}
