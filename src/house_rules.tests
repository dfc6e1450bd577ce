import test_tabs { css }
import server/scenarios
import ./account { joined, signed_in }
import ./main { play }

test "an admin changes the periods, and vendors read them" with scenarios, test_tabs {
  play(() => {
    tab = signed_in("admin").open_tab("/rules")
    tab.type("Days that count as recent", "42")
    tab.type("Days ahead for anyone", "3")
    tab.type("Days ahead for the regular", "3")
    tab.click("Save periods")
    expect tab.is_visible("The regular has to be able to book further ahead than anyone else.")
    tab.type("Days ahead for the regular", "10")
    tab.click("Save periods")

    ann = joined("ann").open_tab("/rules")
    expect ann.texts(css("main strong")) == ["3 days ahead", "last 42 days", "10 days ahead"]
    expect not ann.is_visible("Save periods")
  })
}

test "an admin picks the time zone, which has to be a real one" with scenarios, test_tabs {
  play(() => {
    admin = signed_in("admin")
    tab = admin.open_tab("/rules")
    tab.type("Time zone", "Europe/Dublin")
    tab.press("tab")
    tab.click("Save time zone")
    expect admin.send(Server.house_rules.set_zone("Europe/Narnia")) fails e and e.kind is :invalid
    expect admin.send(Server.house_rules.current()).zone == "Europe/Dublin"
  })
}
