// The rules about how bookings may change, which `State.rules` holds every change to. The mutations
// make their own checks, so a slip in one of those can't also loosen a rule.
import server/private_rows { Private }
import server/saved_state { Tx }
import ../share/shifts { Today }
import ./booking { Booking, Bookings }
import ./ledger
import ./state { State }

pub fn enforce(before: State, after: State, author: Author, today: Today, edit tx: Tx) {
  own_bookings = tx.keeps_rule(
    "a vendor changes only their own bookings",
    author.is_office or author.is_app or are_all_own(before, after, tx.user_id),
  )
  proved require own_bookings

  in_time = tx.keeps_rule(
    "a vendor can't book a shift that's over, or cancel one that has started",
    are_in_time(before, after, author, today),
  )
  proved require in_time

  not_early =
    tx.keeps_rule("only the regular books early", only_regulars_are_early(before, after, today))
  proved require not_early

  tx.guard_rule(
    "a recount agrees that whoever books early is the regular",
    early_ones_pass_a_recount(before, after, today),
  )

  workable = tx.keeps_rule(
    "a closed pitch, or a vendor who has left, gets no new booking",
    new_ones_can_be_worked(before, after),
  )
  proved require workable

  not_moved = tx.keeps_rule("a booking never moves", none_moves(before, after))
  proved require not_moved

  not_doubled = tx.keeps_rule(
    "neither a pitch nor a vendor is booked twice for one shift",
    have_one_vendor_each(before, after),
  )
  proved require not_doubled

  bookings_stay = tx.keeps_rule(
    "a change that cancels a booking leaves the vendors and the house rules alone",
    cancel_only_by_themselves(before, after),
  )
  proved require bookings_stay

  none_is_pushed_out = tx.keeps_rule(
    "a change that cancels a booking touches no other",
    cancel_one_at_a_time(before, after),
  )
  proved require none_is_pushed_out

  none_closes = after.pitches.all_changes(before.pitches, (_, was, now) => {
    was?.is_closed == true or now?.is_closed != true
  })

  outlast_closing = tx.keeps_rule(
    "closing a pitch cancels no booking",
    none_closes or none_is_canceled(before, after),
  )
  proved require outlast_closing
}

fn are_all_own(before: State, after: State, account_id: Str) -> Bool {
  own_id = before.vendor_id_of(account_id)
  after.bookings.all_changes(before.bookings, (_, was, now) => {
    (was is none or was?.owner == own_id) and (now is none or now?.owner == own_id)
  })
}

fn none_moves(before: State, after: State) -> Bool {
  after.bookings.all_changes(before.bookings, (_, was, now) => {
    (some(from), some(to)) = (was, now) else return true
    from.owner == to.owner
      and inside(from).pitch_id == inside(to).pitch_id
      and inside(from).shift == inside(to).shift
  })
}

fn are_in_time(before: State, after: State, author: Author, today: Today) -> Bool {
  after.bookings.all_changes(before.bookings, (_, was, now) => {
    author.is_office_for(was, now) or match (was, now) {
      (none, some(made)) => not today.has_ended(inside(made).shift)
      (some(canceled), none) => not today.has_started(inside(canceled).shift)
      else => true
    }
  })
}

fn only_regulars_are_early(before: State, after: State, today: Today) -> Bool {
  after.bookings.all_changes(before.bookings, (_, was, now) => {
    (none, some(made)) = (was, now) else return true
    days = today.days_until(inside(made).shift)
    days <= before.periods.open_days
      or (days <= before.periods.regular_days
        and ledger.regular_of(before, inside(made).pitch_id, today) == made.owner)
  })
}

// `only_regulars_are_early` asks the ledger, just as booking does, so a miscount would get past
// both. The prover can't follow the ledger's counts, so this one counts again as each early booking
// is saved.
fn early_ones_pass_a_recount(before: State, after: State, today: Today) -> Bool {
  after.bookings.all_changes(before.bookings, (_, was, now) => {
    (none, some(made)) = (was, now) else return true
    today.days_until(inside(made).shift) <= before.periods.open_days
      or recounted_regular(before, inside(made).pitch_id, today) == made.owner
  })
}

// Keep this apart from ledger.stet and standing.stet, since it's here to catch their mistakes.
pub fn recounted_regular(db: State, pitch_id: Str, today: Today) -> Text? {
  var counts = Map<Text, Int>()
  for row in db.bookings.all_by(it => it.credit).under(pitch_id).reversed() {
    stored = row.value()
    shift = inside(stored).shift
    if today.days_until(shift) <= -db.periods.recent_days { break }
    if today.has_started(shift) and db.vendors.get(stored.owner)?.has_left == false {
      counts.get_or_insert(stored.owner, 0) += 1
    }
  }

  most = try counts.values().max()
  leaders = counts.keys().filter(id => counts.get(id) == most)
  if leaders is [only] { return only }

  // The oldest shifts come first, so the first leader to appear started first.
  for row in db.bookings.all_by(it => it.credit).under(pitch_id) {
    owner = row.read(stored => copy stored.owner)
    if leaders.has(owner) { return owner }
  }

  panic("a leader has a shift")
}

// This asks about the end of the change, so one change can't both close a pitch and book it.
fn new_ones_can_be_worked(before: State, after: State) -> Bool {
  after.bookings.all_changes(before.bookings, (_, was, now) => {
    (none, some(made)) = (was, now) else return true
    after.pitches.get(inside(made).pitch_id)?.is_closed == false
      and after.vendors.get(made.owner)?.has_left == false
  })
}

fn holds_pitch(stored: Private<Booking>?) -> Bool {
  stored is some(row) and not inside(row).is_released
}

fn have_one_vendor_each(before: State, after: State) -> Bool {
  after.bookings.all_changes(before.bookings, (_, was, now) => {
    saved = now else return true
    (pitch_id, shift) = (inside(saved).pitch_id, inside(saved).shift.number())
    takes_pitch = holds_pitch(now) and not holds_pitch(was)
    (not takes_pitch or after.bookings.count_by(it => it.holder, (pitch_id, shift)) <= 1)
      and (was is not none or after.bookings.count_by(it => it.diary, (saved.owner, shift)) <= 1)
  })
}

// To prove `have_one_vendor_each`, a loop keeps these true of each booking that it has saved.
pub spec fn has_one_holder(bookings: Bookings, booking: Booking) -> Bool {
  bookings.rows_with(it => it.holder, (booking.pitch_id, booking.shift.number())).size() <= 1
}

pub spec fn is_in_diary_once(bookings: Bookings, saved: Private<Booking>) -> Bool {
  bookings.rows_with(it => it.diary, (saved.owner, inside(saved).shift.number())).size() <= 1
}

fn none_is_canceled(before: State, after: State) -> Bool {
  after.bookings.all_changes(before.bookings, (_, _, now) => now is not none)
}

// Apart from the clock, only the house rules, the list of vendors and the bookings decide who is
// the regular. So with `cancel_one_at_a_time`, this keeps a change of regular from canceling
// anything.
fn cancel_only_by_themselves(before: State, after: State) -> Bool {
  none_is_canceled(before, after)
    or (after.periods == before.periods
      and after.zone == before.zone
      and after.vendors.all_changes(before.vendors, (_, _, _) => false))
}

// Otherwise the office, in booking for a new regular, could push the old one off their shifts.
fn cancel_one_at_a_time(before: State, after: State) -> Bool {
  after.bookings.all_changes(before.bookings, (id, _, now) => {
    now is not none or after.bookings.all_changes(before.bookings, (other, _, _) => other == id)
  })
}

// ## What the other subjects' rules use too

// Only `State.rules` may run this, as main.stet claims. Proofs use it too.
pub fn inside<T: Copy + Owned>(stored: Private<T>) -> T {
  stored.read(private_rows.read_as(stored.owner)) else never
}

// Who is making a change. `vendor_id` is the vendor that their account was linked to before it.
// `is_app` is true for the midnight rounds, which are made for nobody.
pub data Author { is_office: Bool, is_app: Bool, vendor_id: Text? }

// Whether this change to one row is the office's. To their own, anyone is just a vendor.
pub fn Author.is_office_for<T>(self, was: Private<T>?, now: Private<T>?) -> Bool {
  is_own = @vendor_id is not none and (was?.owner == @vendor_id or now?.owner == @vendor_id)
  @is_office and not is_own
}
