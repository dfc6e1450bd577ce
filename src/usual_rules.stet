// The rules about usual shifts, which `State.rules` holds every change to. As in
// booking_rules.stet, the mutations make their own checks.
import ./booking_rules { Author }
import ./state { State }

pub fn are_kept_by_their_vendors(before: State, after: State, author: Author) -> Bool {
  after.usual_shifts.all_changes(before.usual_shifts, (_, was, now) => match (was, now) {
    (none, some(row)) | (some(row), none) => author.is_office or author.vendor_id == row.owner
    else => false
  })
}
