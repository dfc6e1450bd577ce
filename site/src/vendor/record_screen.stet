// A vendor's own record.
import /src/history
import ../history_table { HistoryTable }
import ../layout { Shell }

view RecordScreen() at "/record" in Shell {
  live record = await Server.history.mine()

  <title>"Your record"</title>
  <header>
    <hgroup>
      <h1>"Your record"</h1>
      <p>"Your shifts from the last year. Only you and the office can see this."</p>
    </hgroup>
  </header>
  <HistoryTable rows={@record.shifts}/>
}
