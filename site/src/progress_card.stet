// How a vendor stands on one pitch, with a square for each shift that they've had there lately.
import icons { Icon }
import time { Date }
import ../../share/shifts { Half, Shift, short_date }
import ../../share/standing { largest_figure }
import ../../src/booking { Attendance }
import ../../src/progress { Progress }
import ./words

// `children` goes beside the title. The words suit both the vendor and the office.
pub view ProgressCard(progress: Progress, title: Text, children: view()) {
  <article class="card progress" class.regular={progress.standing.is_regular()}>
    <header><h3>{title}</h3>children()</header>
    <Verdict progress={progress}/>
    if progress.is_at_risk {
      <p class="alert warning">"Without more shifts here, this standing will end soon."</p>
    }
    <RecentShifts progress={progress}/>
    <p class="tally">
      "{progress.counted.with_noun("shift counts", "shifts count")} from the last {progress.days.size} days."
      if progress.expiring > 0 { " {progress.expiring} will drop out within a week." }
    </p>
  </article>
}

view Verdict(progress: Progress) {
  <div class="verdict">
    match progress.standing {
      :regular(rival_needs) => <Regular
        rival_needs={shifts(rival_needs)}
        is_close={rival_needs <= 2}
        counts_until={progress.counts_until}
      />
      :far_ahead => <Regular
        rival_needs="more than {shifts(largest_figure)}"
        is_close={false}
        counts_until={progress.counts_until}
      />
      :behind(needed) => <Behind needed={shifts(needed)}/>
      :far_behind => <Behind needed="More than {shifts(largest_figure)}"/>
      :outsider => {
        <b>"Not in the running yet"</b>
        <p>
          "This pitch has a regular. Once one shift counts, this will say how many more it takes."
        </p>
      }
      :vacant => {
        <b>"1 shift to go"</b>
        <p>"This pitch has no regular, so one attended shift earns it."</p>
      }
    }
  </div>
}

view Regular(rival_needs: Text, is_close: Bool, counts_until: Date?) {
  <b><Icon name={icons.star}/>"The regular"</b>
  <p class.close={is_close}>"Another vendor is {rival_needs} from taking over."</p>
  if counts_until is some(day) {
    <p>"With no more worked, shifts here count until {short_date(day)}."</p>
  }
}

view Behind(needed: Text) {
  <b>"{needed} to go"</b>
  <p>"That's how many more it takes to become the regular, as things stand."</p>
}

fn shifts(count: Int) -> Text { count.with_noun("shift", "shifts") }

// Each day is a column, with its morning above its afternoon.
view RecentShifts(progress: Progress) {
  <figure>
    <div class="squares" role="img" aria-label={in_words(progress)}>
      for date in progress.days key date {
        for half in Half.all key half {
          shift = Shift { date, half }
          if progress.recent.first_where(it => it.shift == shift) is some(had) {
            <i
              class="square {had.attendance.name}"
              title="{shift.text()}: {words.attendance(had.attendance)}"
            ></i>
          } else {
            <i class="square"></i>
          }
        }
      }
    </div>
    <figcaption>
      if progress.days.first() is some(first) { <span>{short_date(first)}</span> }
      <span>"Today"</span>
    </figcaption>
  </figure>
}

fn in_words(progress: Progress) -> Text {
  counts = Attendance.all.map(mark => (mark, progress.recent.count(it => it.attendance == mark)))
  counts.filter(((_, count)) => count > 0).map(((mark, count)) => "{count} {mark.name}").join(", ")
}

// Says what the squares mean, once for all the cards on a screen.
pub view SquaresKey() {
  <p class="key">
    for mark in [Attendance.attended, Attendance.excused, Attendance.missed, Attendance.unrecorded]
        key mark {
      <span><i class="square {mark.name}"></i>{words.attendance(mark)}</span>
    }
  </p>
}
