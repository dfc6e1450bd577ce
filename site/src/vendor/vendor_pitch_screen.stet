// One pitch, as a vendor sees it: how they stand there, and each day that can be booked.
import /share/shifts { short_date }
import /src/board
import ../layout { Shell }
import ../progress_card { ProgressCard, SquaresKey }
import ../words
import ./slot_tile { SlotTile }

view VendorPitchScreen(id: Text) at "/pitches/{id}" in Shell {
  live pitch = await Server.board.of_pitch(id)
  live details = @pitch.details

  <title>{@details.name}</title>
  <header>
    <hgroup><h1>{@details.name}</h1><p>{words.whereabouts(@details)}</p></hgroup>
  </header>
  <ProgressCard progress={@pitch.progress} title="Your standing"/>
  <SquaresKey/>
  <h2>"Book this pitch"</h2>
  <ul class="sheet">
    for day in @pitch.days key day.date {
      <li>
        <div class="sheet-title"><h3>{short_date(day.date)}</h3></div>
        for offer in day.offers key offer.shift.number() {
          <SlotTile
            offer={offer}
            pitch_id={id}
            pitch_name={@details.name}
            vendor_id={@pitch.vendor_id}
          />
        }
      </li>
    }
  </ul>
}
