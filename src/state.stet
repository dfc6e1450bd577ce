// What the server saves, and the rules that it follows. Rows are held in memory, and each change is
// synced to a log on disk before the reply is sent.
import json { Json }
import time { Date }
import tzdata
import unicode
import zone { Zone }
import server/members
import server/saved_state
import server/store
import ../share/shifts { Shift, Today, days_after }
import ./attendance_rules
import ./away { TimesAway }
import ./away_rules
import ./booking { Bookings }
import ./booking_rules
import ./name_rules
import ./names
import ./roles { Role }
import ./usual_rules
import ./usual_shift { RoundDays, Rounds, UsualShifts, UsualTries }

// A form shows the message that follows each `where`.
pub type UserName = Text
  where not it.is_blank() and it.char_count() <= 100, "Enter a name of up to 100 characters."

pub type PitchName = Text
  where not it.is_blank() and it.char_count() <= 60, "Enter a name of up to 60 characters."

pub type Area = Text where it.char_count() <= 40, "Keep the area to 40 characters."
pub type Note = Text where it.char_count() <= 300, "Keep this to 300 characters."

// A closed pitch takes no new bookings. It's kept, since vendors' records refer to it.
pub data Pitch { name: PitchName, area: Area, note: Note, is_closed: Bool = false }

pub type Badge = Text where it.char_count() <= 12, "Keep the badge number to 12 characters."

// `account_id` is the account that they sign in with, if they have one.
pub data Vendor { name: UserName, badge: Badge, account_id: Text? = none, has_left: Bool = false }

// What to call a vendor among others, since two may share a name.
pub fn Vendor.label(self) -> Text {
  if names.looks_blank(@badge) { @name } else { "{@name} ({unicode.trim(@badge)})" }
}

pub data VendorIndexes { account: store.Index<Text> }

pub VendorIndexes is store.Indexes<Text, Vendor> {
  fn add_keys(edit self, _id: Text, vendor: Vendor) {
    if vendor.account_id is some(account_id) { @account.add_unique(account_id) }
  }
}

pub type RecentDays = Int where 7 <= it <= 91, "Choose from 7 to 91 days."
pub type DaysAhead = Int where 1 <= it <= 42, "Choose from 1 to 42 days."

// How far back shifts count, and how far ahead they can be booked.
pub data Periods {
  recent_days: RecentDays = 28,
  open_days: DaysAhead = 7,
  regular_days: DaysAhead = 14,
}
  where open_days < regular_days,
    "The regular has to be able to book further ahead than anyone else."

// Whether a shift is too old to count. Today is one of the recent days.
pub fn Periods.is_too_long_ago(self, today: Today, shift: Shift) -> Bool {
  today.days_until(shift) <= -@recent_days
}

// How many days ahead a vendor can book a pitch.
pub fn Periods.reach(self, is_regular: Bool) -> DaysAhead {
  if is_regular { @regular_days } else { @open_days }
}

// The days that anyone at all can book, starting with today.
pub fn Periods.bookable_dates(self, today: Date) -> List<Date> {
  today.through(days_after(today, @regular_days))
}

// Everyone may read all of these, and an admin sets them all together.
pub Periods is Json

pub type State {
  pub periods: Periods = Periods {},
  pub zone: Text = "UTC",
  pub names: store.Table<Text, UserName> = store.Table(),  // by account id
  pub pitches: store.Table<Text, Pitch> = store.Table(),   // by id
  pub vendors: store.Table<Text, Vendor, store.InMemory, VendorIndexes> = store.Table(),
  pub bookings: Bookings = store.Table(),
  pub usual_shifts: UsualShifts = store.Table(),
  pub usual_tries: UsualTries = store.Table(),
  pub rounds: Rounds = store.Table(),
  pub round_days: RoundDays = store.Table(),
  pub times_away: TimesAway = store.Table(),
}

pub State is store.Tables

fn State.local_zone(self) -> Zone { tzdata.load(@zone) else panic("only a known zone is saved") }

pub fn State.today(self, now: Moment) -> Today {
  local = @local_zone().to_local(now)
  Today { date: local.date, hour: local.time.hour }
}

pub fn State.next_midnight(self, now: Moment) -> Moment {
  @local_zone().start_of_day(days_after(@today(now).date, 1))
}

pub fn State.vendor_id_of(self, account_id: Str) -> Text? {
  claim every id: Text {
    (result == id) == (@vendors.row(id)?.account_id == account_id)
  }

  @vendors.find(it => it.account, account_id).map(((id, _)) => id)
}

pub const database = saved_state.Database<State>.new()

// Users sign in with an email address that they've shown is theirs. Their session is in a cookie.
pub const store_options: saved_state.Options = saved_state.Options {
  members: members.Options {
    token_transport: :cookie,
    names: :confirmed_emails,
    // So that an admin who leaves can be removed by another. Any admin can then demote or disable
    // the rest, so say that in your README.
    top_role: Role.admin.rank(),
  },
}

pub State is saved_state.Stored {
  keeps_members = true
  keeps_jobs = true
  staff_role = Role.staff.rank()  // The lowest rank for an export that takes `Staff`.

  // This runs after every change. If a rule is broken, nothing is saved. Each `proved require` has
  // the prover show that no mutation ever gets that far.
  fn rules(before: State, after: State, edit tx: saved_state.Tx) {
    State {
      periods,
      zone,
      names,
      pitches,
      vendors,
      bookings: _,
      usual_shifts: _,
      usual_tries: _,
      rounds: _,
      round_days: _,
      times_away: _,
    } = after

    today = before.today(tx.now)
    (is_office, vendor_id) = (tx.role >= Role.staff.rank(), before.vendor_id_of(tx.user_id))
    is_app = tx.user_id == "" and not is_office and vendor_id is none
    author = booking_rules.Author { is_office, is_app, vendor_id }

    // ## Who may change accounts' names, the house rules, pitches and vendors

    only_own_name = names.all_changes(before.names, (member_id, _, _) => member_id == tx.user_id)
    tx.guard_rule("only staff can set someone else's name", only_own_name or is_office)

    same_house_rules = periods == before.periods and zone == before.zone
    kept_house_rules = tx.keeps_rule(
      "only an admin changes the house rules",
      same_house_rules or tx.role >= Role.admin.rank(),
    )
    proved require kept_house_rules

    office_keeps_pitches =
      pitches.all_changes(before.pitches, (_, _, pitch) => is_office and pitch is not none)
    kept_pitches =
      tx.keeps_rule("only the office changes a pitch, and none is removed", office_keeps_pitches)
    proved require kept_pitches

    office_keeps_vendors =
      vendors.all_changes(before.vendors, (_, _, vendor) => is_office and vendor is not none)
    kept_vendors =
      tx.keeps_rule("only the office changes a vendor, and none is removed", office_keeps_vendors)
    proved require kept_vendors

    not_themselves = tx.keeps_rule(
      "nobody changes the vendor that their account is linked to",
      vendors.all_changes(before.vendors, (_, was, _) => was?.account_id != tx.user_id),
    )
    proved require not_themselves

    // ## The other subjects, whose rules are at the top of their own files
    //
    // Their `proved require` lines only reach the mutations while this function has one too.

    name_rules.enforce(before, after, edit tx)
    booking_rules.enforce(before, after, author, today, edit tx)
    attendance_rules.enforce(before, after, author, today, edit tx)
    usual_rules.enforce(before, after, author, today, edit tx)
    away_rules.enforce(before, after, author, edit tx)
  }
}
