// Where a vendor picks a day, and books one of the pitches that are open.
import icons { Icon }
import time { Date }
import /share/shifts { Half, long_date }
import /src/board { PitchDay }
import ../day_strip { DayLink, DayStrip }
import ../layout { Shell }
import ./slot_tile { SlotTile }

view BookScreen(date: Date? = none) at "/book" in Shell {
  live board = await Server.board.of_day(date)

  <title>"Book a pitch"</title>
  <header>
    <hgroup>
      <h1>"Book a pitch"</h1>
      <p>"Mornings are {Half.morning.hours()}, and afternoons {Half.afternoon.hours()}."</p>
    </hgroup>
  </header>
  <DayStrip>
    for day in @board.days key day.date {
      <DayLink
        href="/book?date={day.date}"
        date={day.date}
        today={@board.today}
        is_chosen={day.date == @board.date}
      >
        if day.open_count > 0 { "{day.open_count} open" } else { "None" }
      </DayLink>
    }
  </DayStrip>
  <h2>{long_date(@board.date)}</h2>
  if @board.pitches.is_empty() {
    <p class="empty">"The office hasn't added any pitches yet."</p>
  }
  <ul class="sheet">
    for pitch in @board.pitches { <PitchRow pitch={pitch} vendor_id={@board.vendor_id}/> }
  </ul>
}

view PitchRow(pitch: PitchDay, vendor_id: Text) {
  <li>
    <div class="sheet-title">
      <h3><a href="/pitches/{pitch.id}">{pitch.details.name}</a></h3>
      <p>
        {pitch.details.area}
        if pitch.is_regular {
          <span class="regular-mark"><Icon name={icons.star}/>"You're the regular"</span>
        }
      </p>
    </div>
    for offer in pitch.offers key offer.shift.number() {
      <SlotTile
        offer={offer}
        pitch_id={pitch.id}
        pitch_name={pitch.details.name}
        vendor_id={vendor_id}
      />
    }
  </li>
}
