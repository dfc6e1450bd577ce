import calls { Edit, Seen }
import server/access_test { Customer }
import server/scenarios { Reply, TestClient, anonymous, move_clock }
import server/two_worlds
import ../share/shifts { Shift, afternoon, march, morning }
import ./account { joined, signed_in }
import ./attendance { Mark }
import ./board
import ./booking { Attendance }
import ./bookings
import ./excuses
import ./history
import ./home
import ./house_rules
import ./main { play }
import ./people { invited }
import ./pitches
import ./scene_helpers {
  Cast, add_pitch, add_usual, add_vendor, cast, give_ann_a_fading_lead, let_in, mark, pass_days,
  recorded, reserve, week_of,
}
import ./state { Periods }
import ./time_away
import ./usual_week

// This fails if a user can see or change what's another's, or use what's only for staff. It finds
// each export by itself. Whatever is meant to be shared is listed here.
test "each route keeps users apart" with scenarios {
  set_time_limit(5m)
  access_test.run(play, set_up_users, [
    :shared("/_calls/account/join"),
    :shared("/_calls/reset/*"),
    :shared_input("/_calls/account/change_password", "new_password"),  // It can be any text.
    :shared("/_calls/house_rules/zones"),
    :shared("/_calls/board/*"),
    :shared_input("/_calls/bookings/book", "pitch_id"),
    :shared_input("/_calls/usual_week/add", "pitch_id"),
  ])
}

// The test above lets a `:shared` route send anything. Each of the others plays a scene twice,
// changing only a secret, and fails if any route then sends an outsider something different.
test "only staff can tell what a member's email address is" with scenarios {
  set_time_limit(5m)
  two_worlds.run(play, worlds => {
    (admin, (bo, _)) = (signed_in("admin"), invited("bo"))
    _ = worlds.secretly_either(
      owner: admin,
      outsiders: [bo, anonymous()],
      () => admin.post_call(Server.people.invite("Ann", "ann@example.com", :member)),
      () => admin.post_call(Server.people.invite("Ann", "amy@example.com", :member)),
    )
    try_to_release(bo, "any")
  })
}

test "a rival can't tell an excused shift from an attended one" with scenarios {
  set_time_limit(5m)
  two_worlds.run(play, worlds => {
    (people, seen) = rivals(morning(1))
    _ = worlds.secretly_either(
      owner: people.ann,
      outsiders: [people.bo, anonymous()],
      () => people.office.post_call(Server.attendance.record(seen, :excused)),
      () => people.office.post_call(Server.attendance.record(seen, :attended)),
    )
    pry(people, seen)
  })
}

test "a rival can't tell a missed shift from one that hasn't been recorded" with scenarios {
  set_time_limit(5m)
  two_worlds.run(play, worlds => {
    (people, seen) = rivals(morning(1))
    _ = worlds.secretly(owner: people.ann, outsiders: [people.bo, anonymous()], () => {
      people.office.post_call(Server.attendance.record(seen, :missed))
    })

    pry(people, seen)
  })
}

test "a vendor with no shift on a pitch can't tell whether its regular turned up" with scenarios {
  set_time_limit(5m)
  two_worlds.run(play, worlds => {
    people = cast_with_an_invitation()
    _ = recorded(people.office, people.station, morning(0), people.ann_id)
    booking_id = reserve(people.ann, people.station, morning(1), people.ann_id)
    seen = Seen.of(Mark { booking_id, attendance: :unrecorded })
    _ = worlds.secretly_either(
      owner: people.ann,
      outsiders: [people.bo, anonymous()],
      () => people.office.post_call(Server.attendance.record(seen, :missed)),
      () => people.office.post_call(Server.attendance.record(seen, :attended)),
    )
    watch_until_tomorrow(people, seen)
  })
}

test "a vendor who is far behind can't tell whether the regular turned up" with scenarios {
  set_time_limit(5m)
  absence = each(Attendance.missed, Attendance.excused)
  two_worlds.run(play, worlds => {
    people = cast_with_an_invitation()
    for day in -19..=0 {
      _ = recorded(people.office, people.station, morning(day), people.ann_id)
    }

    _ = recorded(people.office, people.station, afternoon(0), people.bo_id)
    booking_id = reserve(people.ann, people.station, morning(1), people.ann_id)
    seen = Seen.of(Mark { booking_id, attendance: :unrecorded })
    _ = worlds.secretly_either(
      owner: people.ann,
      outsiders: [people.bo, anonymous()],
      () => people.office.post_call(Server.attendance.record(seen, absence)),
      () => people.office.post_call(Server.attendance.record(seen, :attended)),
    )
    watch_until_tomorrow(people, seen)
  })
}

test "a regular who is far ahead can't tell whether their only rival turned up" with scenarios {
  set_time_limit(5m)
  two_worlds.run(play, worlds => {
    people = cast_with_an_invitation()
    for day in -19..=0 {
      _ = recorded(people.office, people.station, morning(day), people.bo_id)
    }

    booking_id = reserve(people.office, people.station, afternoon(0), people.ann_id)
    seen = Seen.of(Mark { booking_id, attendance: :unrecorded })
    _ = worlds.secretly_either(
      owner: people.ann,
      outsiders: [people.bo, anonymous()],
      () => people.office.post_call(Server.attendance.record(seen, :missed)),
      () => people.office.post_call(Server.attendance.record(seen, :attended)),
    )
    watch_until_tomorrow(people, seen)
  })
}

test "a regular's warning doesn't show that a rival's coming shift has been excused"
    with scenarios {
  set_time_limit(5m)
  two_worlds.run(play, worlds => {
    people = cast_with_an_invitation()
    give_ann_a_fading_lead(people)
    Cast { office, ann, ann_id, bo, bo_id, station, .. } = people
    _ = recorded(office, station, morning(2), ann_id, :excused)
    booking_id = reserve(bo, station, afternoon(2), bo_id)
    seen = Seen.of(Mark { booking_id, attendance: :unrecorded })
    _ = worlds.secretly(owner: bo, outsiders: [ann, anonymous()], () => {
      office.post_call(Server.attendance.record(seen, :excused))
    })

    _ = ann.post_call(Server.bookings.cancel(booking_id))
    _ = ann.post_call(Server.excuses.decline(seen))
    try_to_release(ann, booking_id)
  })
}

test "a rival can't tell that someone has asked to be excused from a coming shift, or been excused"
    with scenarios {
  set_time_limit(5m)
  two_worlds.run(play, worlds => {
    (people, seen) = rivals(afternoon(1))
    id = seen.value.booking_id
    _ = worlds.secretly(owner: people.ann, outsiders: [people.bo, anonymous()], () => {
      people.ann.send(Server.excuses.ask(id, "In hospital"))
      people.office.post_call(Server.time_away.excuse(people.ann_id, march(1), march(1), false))
    })

    pry(people, seen)
  })
}

test "until the shift starts, a rival can't tell an excused vendor's release from a cancellation"
    with scenarios {
  set_time_limit(5m)
  two_worlds.run(play, worlds => {
    (people, seen) = rivals(afternoon(1))
    release_or_cancel(edit worlds, people, seen, :excused)
    look_after(people, 3h + 50m)
    pry(people, seen)
  })
}

test "a rival can never tell a missed shift's release from a cancellation" with scenarios {
  set_time_limit(5m)
  two_worlds.run(play, worlds => {
    (people, seen) = rivals(morning(1))
    release_or_cancel(edit worlds, people, seen, :missed)
    _ = recorded(people.office, people.station, morning(1), people.bo_id)
    watch_until_tomorrow(people, seen)
  })
}

test "a rival can't tell a shift that was excused ahead of time from one marked attended as it starts"
    with scenarios {
  set_time_limit(5m)
  two_worlds.run(play, worlds => {
    (people, seen) = rivals(afternoon(1))
    _ = worlds.secretly_either(
      owner: people.ann,
      outsiders: [people.bo, anonymous()],
      () => {
        reply = people.office.post_call(Server.attendance.record(seen, :excused))
        move_clock(4h)
        reply
      },
      () => {
        move_clock(4h)
        people.office.post_call(Server.attendance.record(seen, :attended))
      },
    )
    watch_until_tomorrow(people, seen)
  })
}

// Bo's figure measures him against Cy here, so this shows that nothing else gives Ann away.
test "as an excused shift starts and ends, a vendor whose figure it doesn't move learns nothing"
    with scenarios {
  set_time_limit(5m)
  is_released = each(false, true)
  two_worlds.run(play, worlds => {
    (people, seen) = rivals(afternoon(1))
    cy_id = add_vendor(people.office, "cy")
    for day in -5..=-3 {
      _ = recorded(people.office, people.station, morning(day), cy_id)
    }

    if is_released {
      release_or_cancel(edit worlds, people, seen, :excused)
    } else {
      _ = worlds.secretly(owner: people.ann, outsiders: [people.bo, anonymous()], () => {
        people.office.post_call(Server.attendance.record(seen, :excused))
      })
    }

    watch_until_tomorrow(people, seen)
  })
}

// This is what the tests above leave out, and README.md gives it as a limit.
test "an excused shift moves a close rival's figure as it starts, even if the pitch was released"
    with scenarios {
  play(() => {
    (Cast { office, ann_id, bo, station, .. }, _) = rivals(afternoon(1))
    _ = office.send(Server.time_away.excuse(ann_id, march(1), march(1), each(false, true)))
    move_clock(3h + 50m)
    expect bo.send(Server.board.of_pitch(station)).progress.standing == :regular(1)
    move_clock(10m)
    expect bo.send(Server.board.of_pitch(station)).progress.standing == :behind(1)
  })
}

test "a rival can't tell a usual shift's dates from ones that were booked by hand" with scenarios {
  set_time_limit(5m)
  two_worlds.run(play, worlds => {
    (people, seen) = rivals(afternoon(1))
    Cast { ann, ann_id, bo, bo_id, station, .. } = people
    _ = worlds.secretly_either(
      owner: ann,
      outsiders: [bo, anonymous()],
      () => ann.post_call(Server.usual_week.add(ann_id, station, [:friday], :morning)),
      () => ann.post_call(Server.bookings.book(station, morning(5), ann_id)),
    )
    add_usual(bo, bo_id, station, [:friday])
    pry(people, seen)
  })
}

test "a rival can't tell that time away is covering someone's usual shifts" with scenarios {
  set_time_limit(5m)
  two_worlds.run(play, worlds => {
    (people, seen) = rivals(afternoon(1))
    Cast { office, ann, ann_id, bo, bo_id, station, .. } = people
    add_usual(ann, ann_id, station, [:tuesday, :friday])
    listed = Seen.of(week_of(office, ann_id).map(row => row.id))
    _ = worlds.secretly(owner: ann, outsiders: [bo, anonymous()], () => {
      office.post_call(Server.time_away.excuse(ann_id, march(3), march(31), false, listed))
    })

    pass_days(1)
    add_usual(bo, bo_id, station, [:tuesday])
    pry(people, seen)
  })
}

// README.md gives this as a limit too.
test "a rival can see that a usual shift has stopped booking, once its vendor's only shift is missed"
    with scenarios {
  attendance = each(Attendance.attended, Attendance.missed)
  play(() => {
    Cast { office, ann, ann_id, bo, station, .. } = cast()
    id = recorded(office, station, morning(0), ann_id, :excused)
    add_usual(ann, ann_id, station, [:tuesday])
    mark(office, id, attendance, from: :excused)
    pass_days(1)
    offer = bo.send(Server.board.of_pitch(station)).days[14].offers[0]
    expect offer.shift == morning(16) and (offer.slot is :taken) == (attendance is :attended)
  })
}

test "a vendor can't tell who has booked a shift, or who is the regular" with scenarios {
  set_time_limit(5m)
  two_worlds.run(play, worlds => {
    Cast { office, ann, ann_id, bo, station, .. } = cast_with_an_invitation()
    cy_id = add_vendor(office, "cy")
    _ = worlds.secretly_either(
      owner: ann,
      outsiders: [bo, anonymous()],
      () => become_regular(office, station, ann_id),
      () => become_regular(office, station, cy_id),
    )
    try_to_release(bo, "any")
  })
}

// two_worlds only tries the route that sets a password once it has seen someone use it.
fn cast_with_an_invitation() -> Cast {
  _ = invited("di")
  cast()
}

// Ann and Bo are level on the station, and Ann has booked it for `shift`. Returns that booking as
// the office sees it.
fn rivals(shift: Shift) -> (Cast, Seen<Mark>) {
  people = cast_with_an_invitation()
  _ = recorded(people.office, people.station, morning(-2), people.bo_id)
  _ = recorded(people.office, people.station, morning(-1), people.ann_id)
  booking_id = reserve(people.ann, people.station, shift, people.ann_id)
  (people, Seen.of(Mark { booking_id, attendance: :unrecorded }))
}

// In one world the office records this absence and releases Ann's pitch, and in the other it
// cancels her booking.
fn release_or_cancel(
  edit worlds: two_worlds.Worlds,
  people: Cast,
  seen: Seen<Mark>,
  absence: Attendance,
) {
  (office, booking_id) = (people.office, seen.value.booking_id)
  _ = worlds.secretly_either(
    owner: people.ann,
    outsiders: [people.bo, anonymous()],
    () => {
      mark(office, booking_id, absence)
      office.post_call(Server.attendance.release(Seen.of(Mark { booking_id, attendance: absence })))
    },
    () => office.post_call(Server.bookings.cancel(booking_id)),
  )
}

// two_worlds only tries every route when the scene ends, so Bo also reads his screens on the way.
fn look_after(people: Cast, time: Duration) {
  move_clock(time)
  _ = people.bo.send(Server.home.overview())
  _ = people.bo.send(Server.history.mine())
  _ = people.bo.send(Server.board.of_day(none))
  _ = people.bo.send(Server.board.of_pitch(people.station))
}

// From 9:00, these steps reach the start of the afternoon, its end, and the next morning.
fn watch_until_tomorrow(people: Cast, seen: Seen<Mark>) {
  for time in [0h, 4h, 6h, 14h] {
    look_after(people, time)
    pry(people, seen)
  }
}

// Bo tries the writes whose refusals could give something away.
fn pry(people: Cast, seen: Seen<Mark>) {
  for shift in [morning(1), afternoon(1)] {
    _ = people.bo.post_call(Server.bookings.book(people.station, shift, people.bo_id))
  }

  _ = people.bo.post_call(Server.bookings.cancel(seen.value.booking_id))
  _ = people.bo.post_call(Server.excuses.decline(seen))
  try_to_release(people.bo, seen.value.booking_id)
}

// two_worlds can't make up arguments for these by itself.
fn try_to_release(vendor: TestClient, booking_id: Str) {
  seen = Seen.of(Mark { booking_id, attendance: :excused })
  unrecorded = Mark { booking_id, attendance: :unrecorded }
  for outsider in [copy vendor, anonymous()] {
    _ = outsider.post_call(Server.time_away.excuse("any", march(1), march(1), true))
    _ = outsider.post_call(Server.attendance.release(seen))
    _ = outsider.post_call(Server.attendance.cancel_released(seen))
    _ = outsider.post_call(Server.attendance.mark_rest(Seen.of([unrecorded])))
  }
}

fn become_regular(office: TestClient, pitch_id: Str, vendor_id: Str) -> Reply {
  _ = recorded(office, pitch_id, morning(1), vendor_id)
  office.post_call(Server.bookings.book(pitch_id, morning(10), vendor_id))
}

const office_routes: List<Text> = [
  "/_calls/people/*",
  "/_calls/attendance/*",
  "/_calls/day_sheet/*",
  "/_calls/excuses/waiting",
  "/_calls/excuses/decline",
  "/_calls/pitches/*",
  "/_calls/standings/*",
  "/_calls/time_away/*",
  "/_calls/vendors/*",
  "/_calls/newcomers/*",
  "/_calls/house_rules/set_periods",
  "/_calls/house_rules/set_zone",
]

// List what a lower role may use after `except`, so that a route that's added later is refused too.
const only_for_admins = """
  /_calls/people/* except /_calls/people/list /_calls/people/invite /_calls/people/withdraw
  /_calls/people/set_disabled
  """

// This is called for each of two users, on one server. If the test can't make an export work, it
// prints a line to add here, and a release waits for that.
fn set_up_users(name: Str) -> Customer {
  (signed_out, admin) = (joined("old-{name}"), signed_in("admin"))
  (user, vendor_id) = let_in(admin, name)
  pitch_id = add_pitch(admin, "Corner {admin.send(Server.pitches.list()).size}")
  user.send(Server.excuses.ask(reserve(user, pitch_id, morning(2), vendor_id), "{name} is ill"))
  _ = reserve(user, pitch_id, morning(3), vendor_id)
  mark(admin, recorded(admin, pitch_id, morning(0), vendor_id), :missed, from: :attended)
  add_usual(user, vendor_id, pitch_id, [:friday])
  periods = admin.send(Server.house_rules.current()).periods
  _ = admin.send(Server.house_rules.set_periods(Edit.of(periods, Periods { regular_days: 15 })))
  expect signed_out.post("/_calls/sign_out", "").status() == 204
  ((clerk, _), (leaver, leaver_id)) =
    (invited("clerk-{name}", :staff), invited("left-{name}", :staff))
  Customer {
    people: [user],
    staff: [copy admin, copy clerk],  // They may see every user's data.
    staff_only: office_routes,
    refused: [
      (signed_out, "/_calls/account/my_name"),
      (copy clerk, only_for_admins),
      (clerk, "/_calls/house_rules/set_periods /_calls/house_rules/set_zone"),
    ],
    leavers: [(leaver, admin.new_call(Server.people.set_disabled(leaver_id, true)))],
  }
}
