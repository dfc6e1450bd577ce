// README.md's example, step by step.
import test_tabs { BrowserTab, css, open_tab }
import server/scenarios { move_clock }
import ../share/shifts { morning }
import ./account { sign_in_by_form }
import ./main { play }

fn add_by_name(tab: BrowserTab, screen: Str, button: Str, name: Str) {
  tab.click(screen)
  tab.click(button)
  tab.type("Name", name)
  tab.click("Save")
}

fn book_morning(tab: BrowserTab, day: Int, vendor: Str) {
  tab.click("Book Station, {morning(day).text()}")
  tab.type("Vendor", vendor)
  tab.press("tab")
  tab.click(css("dialog .primary"))
}

test "from an empty book, Ann earns the Station and books it further ahead than Bo can"
    with scenarios, test_tabs {
  set_time_limit(2m)

  // A Monday morning, a Sunday night, before dawn on New Year's Eve, and a leap day's afternoon.
  (today, hour) = each((1, 9), (7, 23), (306, 0), (366, 14))
  play(() => {
    move_clock(24h * (today - 1) + 1h * (hour - 9))
    tab = open_tab("/")
    sign_in_by_form(tab, "admin", "a-password")
    add_by_name(tab, "Pitches", "Add a pitch", "Station")
    for name in ["Ann", "Bo"] { add_by_name(tab, "Vendors", "Add a vendor", name) }

    tab.click("Day sheet")
    expect tab.is_visible("No regular yet")
    tab.click("A week earlier")
    book_morning(tab, today - 7, "Ann")
    tab.click("Attended: Ann, {morning(today - 7).text()}")
    expect tab.texts(css(".regular-mark")) == ["Ann"]

    tab.click(css("header a", text: "Today"))
    tab.click("A week later")
    book_morning(tab, today + 7, "Bo")
    expect tab.texts(css(".line a")) == ["Bo"]

    tab.click("A week later")
    expect tab.screen().contains("Open to the regular")
    tab.click("Book Station, {morning(today + 14).text()}")
    expect tab.count(css("dialog input")) == 0
    tab.click("Book the regular, Ann")
    expect tab.texts(css(".line a")) == ["Ann"]
  })
}
