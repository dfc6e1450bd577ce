// Anyone can make an account, so one can't book anything until the office says whose it is.
import calls
import server/backend { Staff, Tx }
import server/members { Member }
import ./access
import ./account
import ./roles { Role }
import ./state { database, State, Vendor }
import ./vendors

pub data Newcomer { key account_id: Text, name: Text, email: Text }

export query list(_: Staff) -> List<Newcomer> {
  db = database.state()
  waiting = database.members().list().items.filter(member => refusal(db, member) is none)
  waiting.map(member => Newcomer {
    account_id: member.id,
    name: account.name_of(db, member.id),
    email: member.name,
  })
}

// Makes the account a new vendor's, and returns that vendor's id.
export mutation add_as_vendor(_: Staff, edit db: State, edit tx: Tx, account_id: Text) -> Text {
  id = tx.new_id()
  vendor = Vendor { name: waiting_name(db, tx, account_id), badge: "", account_id }
  vendors.check_is_distinct(db, id, vendor)
  db.vendors.insert(id, vendor)
  id
}

// Gives the account to a vendor whom the office has been booking for, along with their record.
export mutation link(_: Staff, edit db: State, edit tx: Tx, account_id: Text, vendor_id: Text) {
  _ = waiting_name(db, tx, account_id)
  vendor = access.vendor_to_manage(db, access.author(db, tx), vendor_id)
  if vendor.account_id is not none {
    fail calls.invalid("{vendor.name} already signs in with another account.")
  }

  db.vendors.put(vendor_id, Vendor { ..vendor, account_id })
}

// Undoes a link, as when the wrong vendor was picked. The account is then waiting again.
export mutation unlink(_: Staff, edit db: State, edit tx: Tx, vendor_id: Text) {
  vendor = access.vendor_to_manage(db, access.author(db, tx), vendor_id)
  db.vendors.put(vendor_id, Vendor { ..vendor, account_id: none })
}

// Returns the name that an account joined with, and fails unless it's waiting to be let in.
fn waiting_name(db: State, tx: Tx, account_id: Str) -> state.UserName {
  member = tx.members.get(account_id) else fail calls.not_found("There's no such account.")
  if refusal(db, member) is some(why) { fail calls.invalid(why) }
  db.names.get(account_id) else panic("every account is given a name")
}

// Returns why an account can't be let in, or none if it's waiting.
fn refusal(db: State, member: Member) -> Str? {
  if db.vendor_id_of(member.id) is not none { return "That account has already been let in." }
  if member.role >= Role.staff.rank() { return "That account is one of the office's." }
  if member.disabled {
    return "That account has been turned away. You can undo that under People."
  }

  none
}
