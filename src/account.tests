import test_tabs { css, open_tab }
import server/scenarios { anonymous, becomes_true, checkpoint, stored_rows, wait }
import ./main { play }
import ./message_detail
import ./people
import ./reset
import ./stations
import ./testing/accounts { id_of, invited, mailed_code, sign_in_by_form, signed_in }
import ./testing/drills { start_line }
import ./testing/requests { open_net }

test "signing in takes the right password, which its owner can change" with scenarios, test_tabs {
  play(() => {
    (_, tab) = (invited("ann"), open_tab("/"))
    sign_in_by_form(tab, "ann", "a-wrong-one")
    expect tab.is_visible("Those details don't match an account.")
    sign_in_by_form(tab, "ann", "a-password")
    tab.visit("/account")
    tab.type("Current password", "a-password")
    tab.type("New password", "another-password")
    tab.click("Change password")
    expect tab.is_visible("Your password has been changed.")
  })
}

test "a visitor gets no account and no mail, and is told to ask a controller"
    with scenarios, test_tabs {
  play(() => {
    (tab, since, rows) = (open_tab("/"), checkpoint(), stored_rows())
    expect tab.is_visible("No account? Ask a controller to invite you.")
    expect tab.texts(css("button")) == ["Sign in"]
    for code in [none, some(""), some("123456")] {
      joining = Server.account.join("Eve", "eve@example.com", "a-password", code)
      expect anonymous().send(joining) fails e
        and e.kind is :forbidden
        and e.message == "You need an invitation to join. Ask a controller."
    }

    expect stored_rows() == rows
    expect anonymous().send(Server.account.sign_in("eve@example.com", "a-password")) fails _

    // Nor is a forgotten password a way in.
    anonymous().send(Server.reset.send_link("eve@example.com"))
    wait(1m)
    expect since.outgoing_calls("MAIL") == []
    expect signed_in("admin").send(Server.people.list()).map(it => copy it.name) == ["Admin"]
  })
}

test "someone whom a controller invites sets a password, signs in and checks in"
    with scenarios, test_tabs {
  play(() => {
    cora = invited("cora", :controller)
    (net, office, since) = (open_net(cora), cora.open_tab("/people"), checkpoint())
    office.type("Their name", "Eve")
    office.type("Their email", "eve@example.com")
    office.click("Invite")

    tab = open_tab("/reset#{mailed_code("eve", since)}", browser: "eve")
    tab.type("Password", "a-password")
    tab.click("Set password")
    tab.click("Sign in with it")
    sign_in_by_form(tab, "eve", "a-password")
    tab.visit("/nets/{net}")
    tab.type("Call sign", "K7E")
    tab.click("Check in")
    expect cora.send(Server.stations.roster(net)).map(it => copy it.operator) == [some("Eve")]
  })
}

// This writes the JSON itself, as a page that still had the form to join would.
test "a request to join from outside today's page is refused in the same words" with scenarios {
  play(() => {
    request = `{"name":"Eve","email":"eve@example.com","password":"a-password"}`
    refusal = anonymous().post("/_calls/account/join", request)
    expect refusal.status() == 403
      and refusal.text_at("message") == "You need an invitation to join. Ask a controller."
  })
}

test "an operator whose session ends can only sign in again, and keeps what she typed"
    with scenarios, test_tabs {
  play(() => {
    drill = start_line([], size: 4, sides: [])
    (tab, ann_id) = (drill.ann.open_tab("/nets/{drill.net}"), id_of(drill.controller, "ann"))
    tab.click("Log a message")
    tab.type("Addressee", "K7B")
    tab.type(css("textarea"), "Send 20 cots")

    drill.controller.send(Server.people.set_disabled(ann_id, true))
    expect becomes_true(30s, () => tab.is_visible("Your session has ended."))
    expect tab.is_visible("No account? Ask a controller to invite you.")
    expect tab.texts(css(".sign-in button, .sign-in a")) == ["Sign in", "Forgot your password?"]

    drill.controller.send(Server.people.set_disabled(ann_id, false))
    sign_in_by_form(tab, "ann", "a-password")
    tab.click("Log it")
    expect drill.controller.send(Server.message_detail.one(drill.net, 1)).text == "Send 20 cots"
  })
}
