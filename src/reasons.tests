// How a reason for being excused is drawn. These need layout, so they run in Chromium.
import calls { Seen }
import test_tabs { BrowserTab, css }
import server/scenarios
import ../share/shifts { morning }
import ./attendance
import ./bookings { Cast, cast, reserve }
import ./excuses
import ./history
import ./main { play }

const hospital = "I have a hospital appointment"

// In pixels, with a little to spare. A word is only broken if it's wider than its box.
const line_height = 23.0
const width_of_appointment = 100.0

fn reads_normally(tab: BrowserTab) -> Bool {
  box = tab.bounding_box(css("q", showing: hospital))
  box.width >= width_of_appointment and box.height <= 3.0 * line_height
}

type Answer = waiting | declined | excused

test "a reason can be read on a phone or a tablet, before and after it's answered"
    with scenarios, test_tabs {
  set_time_limit(3m)
  answer = each(Answer.all)
  play(() => {
    Cast { office, ann, ann_id, station, .. } = cast()
    ann.send(Server.excuses.ask(reserve(ann, station, morning(2), ann_id), hospital))
    seen = Seen.of(ann.send(Server.history.mine()).shifts[0].mark)
    if answer is :declined { office.send(Server.excuses.decline(seen)) }
    if answer is :excused { office.send(Server.attendance.record(seen, :excused)) }

    for tab in [ann.open_tab("/record"), office.open_tab("/office/vendors/{ann_id}")] {
      for width in [360, 390, 820] {
        tab.resize(width, 800)
        expect reads_normally(tab)
      }
    }
  })
}
