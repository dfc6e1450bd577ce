// The office's list of vendors. Many have no email, so a vendor is a record that the office keeps,
// and an account is only a way for them to reach it.
import calls { Edit }
import fields
import unicode
import server/backend { Staff, Tx }
import ./access
import ./names
import ./state { Badge, State, UserName, Vendor }

pub data VendorDetails { name: UserName, badge: Badge = "" }

pub data ListedVendor {
  key id: Text,
  details: VendorDetails,
  label: Text,
  signs_in: Bool,
  has_left: Bool,
}

pub ListedVendor is fields.Fields

fn VendorDetails.new(vendor: Vendor) -> VendorDetails {
  VendorDetails { name: vendor.name, badge: vendor.badge }
}

fn listed(id: Str, vendor: Vendor) -> ListedVendor {
  ListedVendor {
    id,
    details: VendorDetails(vendor),
    label: vendor.label(),
    signs_in: vendor.account_id is not none,
    has_left: vendor.has_left,
  }
}

export query list(_: Staff, db: State) -> List<ListedVendor> {
  everyone = db.vendors.all().map(row => listed(row.key(), row.value()))
  everyone.sorted_by(vendor => unicode.name_key(vendor.details.name))
}

export query one(staff: Staff, db: State, vendor_id: Text) -> ListedVendor {
  listed(vendor_id, access.vendor(db, access.office(db, staff), vendor_id))
}

export mutation add(_: Staff, edit db: State, edit tx: Tx, details: VendorDetails) -> Text {
  id = tx.new_id()
  vendor = Vendor { name: details.name, badge: details.badge }
  check_is_distinct(db, id, vendor)
  db.vendors.insert(id, vendor)
  id
}

export mutation update(
  _: Staff,
  edit db: State,
  edit tx: Tx,
  vendor_id: Text,
  change: Edit<VendorDetails>,
) -> VendorDetails {
  saved = access.vendor_to_manage(db, access.author(db, tx), vendor_id)
  details = change.over(VendorDetails(saved))
  vendor = Vendor { ..saved, name: details.name, badge: details.badge }
  check_is_distinct(db, vendor_id, vendor)
  db.vendors.put(vendor_id, vendor)
  details
}

export mutation set_left(_: Staff, edit db: State, edit tx: Tx, vendor_id: Text, has_left: Bool) {
  saved = access.vendor_to_manage(db, access.author(db, tx), vendor_id)
  db.vendors.put(vendor_id, Vendor { ..saved, has_left })
}

// A look-alike that was saved before these checks keeps whatever an edit leaves alone.
pub fn check_is_distinct(db: State, id: Str, vendor: Vendor) {
  saved = db.vendors.get(id)
  if saved?.badge != vendor.badge { check_badge_is_free(db, id, vendor.badge) }
  if saved?.label() != vendor.label() { check_label_is_free(db, id, vendor.label()) }
}

fn check_badge_is_free(db: State, id: Str, badge: Str) {
  claim if succeeds and not names.unspaced_key(badge).is_empty() {
    every other_id: Text {
      if other_id != id and db.vendors.row(other_id) is some(other) {
        names.unspaced_key(other.badge) != names.unspaced_key(badge)
      }
    }
  }

  wanted = names.unspaced_key(badge)
  if wanted.is_empty() { return }
  for (other_id, other) in db.vendors.all().to_list() {
    if other_id != id and names.unspaced_key(other.badge) == wanted {
      fail calls.invalid("{other.name} already has that badge.", field: "badge")
    }
  }
}

// The office knows a vendor by their label, so no two may look the same.
fn check_label_is_free(db: State, id: Str, label: Str) {
  wanted = names.key(label)
  for row in db.vendors.all() {
    other = row.value()
    if row.key() != id and names.key(other.label()) == wanted {
      fail calls.invalid(
        "{other.label()} is already listed. If this is someone else, give one of them a badge number."
      )
    }
  }
}
