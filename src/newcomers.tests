import test_tabs { css, open_tab }
import server/scenarios { becomes_true }
import ./account { join_by_form, joined, signed_in }
import ./history
import ./main { play }
import ./people { invited }
import ./scene_helpers { add_vendor, let_in, waiting_id }

test "someone who joins waits until the office lets them in" with scenarios, test_tabs {
  play(() => {
    tab = open_tab("/")
    join_by_form(tab, "ann")
    expect tab.is_visible("The office will let you in")

    office = signed_in("admin").open_tab("/office/vendors")
    office.click("Let ann in")
    office.click("Let them in")
    expect office.texts(css("tbody a")) == ["ann"] and not office.is_visible("Let ann in")
    expect becomes_true(15s, () => tab.is_visible("Hello, ann"))
  })
}

test "an account is given to a vendor who is already listed, and taken back"
    with scenarios, test_tabs {
  play(() => {
    office = signed_in("admin")
    _ = add_vendor(office, "Ann Lee")
    (ann, tab) = (joined("ann").open_tab("/"), office.open_tab("/office/vendors"))
    tab.click("Let ann in")
    tab.click("Already listed")
    tab.type("Vendor", "Ann Lee")
    tab.click("Let them in")
    expect becomes_true(15s, () => ann.is_visible("Hello, Ann Lee"))

    tab.click("Ann Lee")
    tab.click("Unlink account")
    tab.click("Unlink it")
    expect becomes_true(15s, () => ann.is_visible("The office will let you in"))
  })
}

test "an account belongs to one vendor, and a vendor has one account" with scenarios {
  play(() => {
    (office, _, _) = (signed_in("admin"), joined("ann"), joined("bo"))
    (anns_account, bos_account) = (waiting_id(office, "ann"), waiting_id(office, "bo"))
    ann_id = office.send(Server.newcomers.add_as_vendor(anns_account))
    expect office.send(Server.newcomers.add_as_vendor(anns_account)) fails e
      and e.message == "That account has already been let in."
    expect office.send(Server.newcomers.link(bos_account, ann_id)) fails e
      and e.message == "ann already signs in with another account."
  })
}

test "withdrawing an invitation frees the vendor for another account" with scenarios {
  play(() => {
    office = signed_in("admin")
    office.send(Server.people.invite("ann", "mistyped@example.com", :member))
    account_id = waiting_id(office, "ann")
    ann_id = office.send(Server.newcomers.add_as_vendor(account_id))
    office.send(Server.people.withdraw(account_id))
    expect not office.send(Server.vendors.one(ann_id)).signs_in
  })
}

test "a newcomer isn't added twice if the office already books for them" with scenarios {
  play(() => {
    office = signed_in("admin")
    _ = add_vendor(office, "Ann")
    expect let_in(office, "ann") fails e and e.message.starts_with("Ann is already listed.")
  })
}

test "someone who is turned away is signed out, and is no longer waiting"
    with scenarios, test_tabs {
  play(() => {
    (office, mal) = (signed_in("admin"), joined("mal"))
    tab = office.open_tab("/office/vendors")
    tab.click("Turn mal away")
    tab.click("Turn them away")
    expect office.send(Server.newcomers.list()).is_empty()
    expect mal.send(Server.account.my_name()) fails e and e.kind is :signed_out
  })
}

test "a clerk can't link their own account to a vendor, and keep that record once demoted"
    with scenarios {
  play(() => {
    (office, (clerk, clerk_id)) = (signed_in("admin"), invited("clerk", :staff))
    cy_id = add_vendor(office, "Cy")
    _ = clerk.post_call(Server.newcomers.link(clerk_id, cy_id))
    office.send(Server.people.set_role(clerk_id, :member))
    expect clerk.send(Server.history.of_vendor(cy_id)) fails e and e.kind is :not_found
  })
}

test "an account can be let in exactly when it's listed as waiting" with scenarios {
  (role, is_disabled, is_new_vendor) = (each(Role.all), each(false, true), each(false, true))
  play(() => {
    (office, (_, account_id)) = (signed_in("admin"), invited("ann", role))
    if is_disabled { office.send(Server.people.set_disabled(account_id, true)) }
    is_listed = office.send(Server.newcomers.list()).any(it => it.account_id == account_id)
    reply = if is_new_vendor {
      office.post_call(Server.newcomers.add_as_vendor(account_id))
    } else {
      office.post_call(Server.newcomers.link(account_id, add_vendor(office, "Cy")))
    }

    expect is_listed == (role is :member and not is_disabled)
    expect reply.status() == (if is_listed { 200 } else { 400 })
  })
}
