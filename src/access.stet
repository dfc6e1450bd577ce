// Who may see and do what. Queries and mutations get their rows from these functions, and don't
// test the user themselves. An export that takes `Staff` is only for the office.
import calls
import server/backend { Staff, User }
import ./roles { Role }
import ./state { Pitch, State, Vendor }

// Who is asking. Only this module can make one, so an export can't ask as someone else.
pub check Viewer { pub readonly is_office: Bool, pub readonly vendor_id: Text? }

pub fn viewer(db: State, user: User) -> Viewer {
  Viewer { is_office: user.role >= Role.staff.rank(), vendor_id: db.vendor_id_of(user.id) }
}

pub fn office(_: Staff) -> Viewer { Viewer { is_office: true, vendor_id: none } }

// The office acts for every vendor, and a vendor only for themselves.
pub fn Viewer.acts_for(self, vendor_id: Str) -> Bool { @is_office or @vendor_id == vendor_id }

pub fn vendor(db: State, asking: Viewer, id: Str) -> Vendor {
  if asking.acts_for(id) and db.vendors.get(id) is some(found) { return found }
  fail calls.not_found("There's no such vendor.")
}

pub fn pitch(db: State, id: Str) -> Pitch {
  db.pitches.get(id) else fail calls.not_found("There's no such pitch.")
}
