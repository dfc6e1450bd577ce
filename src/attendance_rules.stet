// The rules about marks, releases and requests to be excused, which `State.rules` holds every
// change to. As in booking_rules.stet, the mutations make their own checks.
import server/private_rows { Private }
import ../share/shifts { Today }
import ./booking { Attendance, Booking, Request }
import ./booking_rules { Author, inside }
import ./state { State }

fn attendance_in(stored: Private<Booking>?) -> Attendance {
  if stored is some(row) { inside(row).attendance } else { :unrecorded }
}

pub fn keep_their_attendance(before: State, after: State, author: Author) -> Bool {
  after.bookings.all_changes(before.bookings, (_, was, now) => {
    author.is_office_for(was, now) or attendance_in(was) == attendance_in(now)
  })
}

fn is_released(stored: Private<Booking>?) -> Bool {
  stored is some(row) and inside(row).is_released
}

pub fn keep_their_releases(before: State, after: State, author: Author) -> Bool {
  after.bookings.all_changes(before.bookings, (_, was, now) => {
    author.is_office_for(was, now) or is_released(was) == is_released(now)
  })
}

fn request_in(stored: Private<Booking>?) -> Request? { inside(try stored).request }

// A vendor may ask, ask again, or cancel the whole booking. Any other edit would take the request
// off the office's list, or lose its answer.
pub fn none_is_answered(before: State, after: State, author: Author) -> Bool {
  after.bookings.all_changes(before.bookings, (_, was, now) => {
    if author.is_office_for(was, now) { return true }
    now is none or request_in(now) == request_in(was) or request_in(now)?.is_answered == false
  })
}

// Any mark may be a slip, and correcting it has to leave the vendor where they were.
pub fn marks_keep_requests(before: State, after: State) -> Bool {
  after.bookings.all_changes(before.bookings, (_, was, now) => {
    now is none or attendance_in(now) == attendance_in(was) or request_in(now) == request_in(was)
  })
}

pub fn none_is_marked_early(before: State, after: State, today: Today) -> Bool {
  after.bookings.all_changes(before.bookings, (_, was, now) => {
    marked = now else return true
    attendance_in(now) is :unrecorded | :excused
      or attendance_in(now) == attendance_in(was)
      or today.has_started(inside(marked).shift)
  })
}

pub fn recorded_ones_stay(before: State, after: State) -> Bool {
  after.bookings.all_changes(before.bookings, (_, was, now) => {
    now is not none or attendance_in(was) is :unrecorded or is_released(was)
  })
}
