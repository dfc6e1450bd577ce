// The rules about marks, releases and requests to be excused, which `State.rules` holds every
// change to. As in booking_rules.stet, the mutations make their own checks.
import server/private_rows { Private }
import server/saved_state { Tx }
import ../share/shifts { Today }
import ./booking { Attendance, Booking, Request }
import ./booking_rules { Author, inside }
import ./state { State }

pub fn enforce(before: State, after: State, author: Author, today: Today, edit tx: Tx) {
  // The app only makes new bookings. It's let off these two, since "a new booking is unrecorded,
  // unless time away covers it", in away_rules.stet, has it mark those just as the office said.
  office_records = tx.keeps_rule(
    "only the office records attendance, and never their own",
    author.is_app or keep_their_attendance(before, after, author),
  )
  proved require office_records

  office_releases = tx.keeps_rule(
    "only the office releases a pitch or takes one back, and never their own",
    author.is_app or keep_their_releases(before, after, author),
  )
  proved require office_releases

  office_answers = tx.keeps_rule(
    "only the office answers a request, and never their own",
    none_is_answered(before, after, author),
  )
  proved require office_answers

  requests_stay =
    tx.keeps_rule("a mark leaves a request as it was", marks_keep_requests(before, after))
  proved require requests_stay

  not_marked_early = tx.keeps_rule(
    "nobody has attended or missed a shift before it starts",
    none_is_marked_early(before, after, today),
  )
  proved require not_marked_early

  records_stay = tx.keeps_rule(
    "a recorded shift isn't canceled unless its pitch was released",
    recorded_ones_stay(before, after),
  )
  proved require records_stay
}

fn attendance_in(stored: Private<Booking>?) -> Attendance {
  if stored is some(row) { inside(row).attendance } else { :unrecorded }
}

fn keep_their_attendance(before: State, after: State, author: Author) -> Bool {
  after.bookings.all_changes(before.bookings, (_, was, now) => {
    author.is_office_for(was, now) or attendance_in(was) == attendance_in(now)
  })
}

fn is_released(stored: Private<Booking>?) -> Bool {
  stored is some(row) and inside(row).is_released
}

fn keep_their_releases(before: State, after: State, author: Author) -> Bool {
  after.bookings.all_changes(before.bookings, (_, was, now) => {
    author.is_office_for(was, now) or is_released(was) == is_released(now)
  })
}

fn request_in(stored: Private<Booking>?) -> Request? { inside(try stored).request }

// A vendor may ask, ask again, or cancel the whole booking. Any other edit would take the request
// off the office's list, or lose its answer.
fn none_is_answered(before: State, after: State, author: Author) -> Bool {
  after.bookings.all_changes(before.bookings, (_, was, now) => {
    if author.is_office_for(was, now) { return true }
    now is none or request_in(now) == request_in(was) or request_in(now)?.is_answered == false
  })
}

// Any mark may be a slip, and correcting it has to leave the vendor where they were.
fn marks_keep_requests(before: State, after: State) -> Bool {
  after.bookings.all_changes(before.bookings, (_, was, now) => {
    now is none or attendance_in(now) == attendance_in(was) or request_in(now) == request_in(was)
  })
}

fn none_is_marked_early(before: State, after: State, today: Today) -> Bool {
  after.bookings.all_changes(before.bookings, (_, was, now) => {
    marked = now else return true
    attendance_in(now) is :unrecorded | :excused
      or attendance_in(now) == attendance_in(was)
      or today.has_started(inside(marked).shift)
  })
}

fn recorded_ones_stay(before: State, after: State) -> Bool {
  after.bookings.all_changes(before.bookings, (_, was, now) => {
    now is not none or attendance_in(was) is :unrecorded or is_released(was)
  })
}
