// A booking as it's listed for its vendor or the office.
import fields
import ../share/shifts { Shift, Today }
import ./access
import ./access { Entry, Viewer }
import ./attendance { Mark }
import ./state { State }

pub data BookingRow {
  key id: Text,
  mark: Mark,
  shift: Shift,
  pitch_id: Text,
  pitch_name: Text,
  vendor_id: Text,
  vendor_name: Text,
  has_started: Bool,
  may_manage: Bool,  // whether the viewer has the office's powers over it
  may_cancel: Bool,
  may_ask: Bool,
}

pub BookingRow is fields.Fields

pub fn row(db: State, viewer: Viewer, today: Today, entry: Entry) -> BookingRow {
  booking = entry.booking
  BookingRow {
    id: entry.id,
    mark: Mark(entry),
    shift: booking.shift,
    pitch_id: booking.pitch_id,
    pitch_name: access.pitch(db, booking.pitch_id).name,
    vendor_id: entry.vendor_id,
    vendor_name: access.vendor(db, viewer, entry.vendor_id).label(),
    has_started: today.has_started(booking.shift),
    may_manage: viewer.is_office_for(entry.vendor_id),
    may_cancel: access.cancel_refusal(viewer, entry, today) is none,
    may_ask: access.request_refusal(db, viewer, entry, today) is none,
  }
}

pub fn rows(db: State, viewer: Viewer, today: Today, ids: [Text]) -> List<BookingRow> {
  ids.map(id => row(db, viewer, today, access.booking(db, viewer, id)))
}
