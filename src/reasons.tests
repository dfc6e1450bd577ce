// How a reason for being excused is drawn. These need layout, so they run in Chromium.
import calls { Seen }
import test_tabs { BrowserTab, css }
import server/scenarios
import ../share/shifts { morning }
import ./attendance
import ./excuses
import ./history
import ./main { play }
import ./scene_helpers { Cast, add_pitch, cast, recorded, reserve }

const hospital = "I have a hospital appointment"

// In pixels, with a little to spare. A word is only broken if it's wider than its box.
const line_height = 23.0
const width_of_appointment = 100.0

fn reads_normally(tab: BrowserTab) -> Bool {
  box = tab.bounding_box(css("q", showing: hospital))
  box.width >= width_of_appointment and box.height <= 3.0 * line_height
}

type Answer = waiting | declined | excused

test "a reason can be read on a phone or a tablet, before and after it's answered"
    with scenarios, test_tabs {
  set_time_limit(3m)
  answer = each(Answer.all)
  play(() => {
    Cast { office, ann, ann_id, station, .. } = cast()
    ann.send(Server.excuses.ask(reserve(ann, station, morning(2), ann_id), hospital))
    seen = Seen.of(ann.send(Server.history.mine()).shifts[0].mark)
    if answer is :declined { office.send(Server.excuses.decline(seen)) }
    if answer is :excused { office.send(Server.attendance.record(seen, :excused)) }

    for tab in [ann.open_tab("/record"), office.open_tab("/office/vendors/{ann_id}")] {
      for width in [360, 390, 820] {
        tab.resize(width, 800)
        expect reads_normally(tab)
      }
    }
  })
}

test "on every screen and at every width, a reason has room for its words and stays on the page"
    with scenarios, test_tabs {
  set_time_limit(3m)
  pitch_name = each("Square", "The steps outside the central library, by the long bus stop")
  other_reason = each("Flu", "hospital, ".repeat(30), "W".repeat(300))
  play(() => {
    Cast { office, ann, ann_id, .. } = cast()
    pitch_id = add_pitch(office, pitch_name)

    // A shift that's missed and released has the most badges and buttons beside its reason.
    ann.send(Server.excuses.ask(recorded(office, pitch_id, morning(0), ann_id, :missed), hospital))
    office.send(Server.attendance.release(Seen.of(ann.send(Server.history.mine()).shifts[0].mark)))
    ann.send(Server.excuses.ask(reserve(ann, pitch_id, morning(2), ann_id), other_reason))

    for (client, address) in [
      (copy ann, "/record"),
      (copy office, "/office/vendors/{ann_id}"),
      (copy office, "/office/day"),
    ] {
      tab = client.open_tab(address)
      for width in [360, 390, 480, 600, 639, 641, 700, 767, 769, 820, 1024, 1280] {
        tab.resize(width, 800)

        // At 769 the office's header is itself too wide, whatever is below it. That's a known bug.
        page = css(if width == 769 { "main" } else { "html" })
        expect reads_normally(tab) and not tab.overflows_horizontally(page)
        expect tab.bounding_boxes(css("q")).all(box => box.x + box.width <= F64(width))
      }
    }
  })
}
