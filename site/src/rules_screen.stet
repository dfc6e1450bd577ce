// How the book works, for everyone. An admin also sets the house rules here.
import icons { Icon }
import ../../share/shifts { Half }
import ../../src/account
import ../../src/house_rules
import ./layout { Shell }
import ./office/rules_forms { PeriodsForm, ZoneForm }

view RulesScreen() at "/rules" in Shell {
  live house = await Server.house_rules.current()
  live is_admin = await Server.account.is_admin()
  live periods = @house.periods

  <title>"How it works"</title>
  <h1>"How it works"</h1>
  <ul class="explainer">
    <li>
      <Icon name={icons.calendar_plus}/>
      <h2>"Book a shift"</h2>
      <p>
        "Anyone can book an open pitch up to " <strong>"{days(@periods.open_days)} ahead"</strong>
        ". Mornings are {Half.morning.hours()} and afternoons {Half.afternoon.hours()}. You can cancel until your shift starts. Add your usual shifts, and they're booked for you each week."
      </p>
    </li>
    <li>
      <Icon name={icons.footprints}/>
      <h2>"Turn up"</h2>
      <p>
        "Whoever has attended the most shifts on a pitch in the "
        <strong>"last {days(@periods.recent_days)}"</strong>
        " is its regular. In a tie, it's whoever started there first."
      </p>
    </li>
    <li>
      <Icon name={icons.star}/>
      <h2>"Get first pick"</h2>
      <p>
        "The regular can book that pitch " <strong>"{days(@periods.regular_days)} ahead"</strong>
        ", before anyone else. If the regular changes, every booking stays as it is."
      </p>
    </li>
    <li>
      <Icon name={icons.shield_check}/>
      <h2>"If you can't come"</h2>
      <p>
        "Ask to be excused, here or at the office. An excused shift counts as if you'd been there. Only you and the office see your absences."
      </p>
    </li>
  </ul>
  if @is_admin {
    <div class="columns">
      <section><h2>"Periods"</h2><PeriodsForm periods={@periods}/></section>
      <section><h2>"Time zone"</h2><ZoneForm zone={@house.zone}/></section>
    </div>
  }
}

fn days(count: Int) -> Text { count.with_noun("day", "days") }
