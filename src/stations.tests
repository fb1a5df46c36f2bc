import tasks
import test_tabs { css }
import server/scenarios { becomes_true }
import ./main { play }
import ./nets
import ./people
import ./testing/accounts { id_of, invited, signed_in }
import ./testing/requests { add_by_voice, check_in_as, open_net, station_named }

with scenarios

test "an operator checks in once to each net, under a call sign that's free there" {
  play(() => {
    (admin, ann, bo) = (signed_in("admin"), invited("ann"), invited("bo"))
    (net, other_net) = (open_net(admin), open_net(admin))
    check_in_as(ann, net, " k7a")
    expect check_in_as(ann, net, "K7Z") fails e
      and e.message == "You've already checked in, as K7A."
    expect check_in_as(bo, net, "K7a ") fails e and e.message.starts_with("K7A is already in")
    expect check_in_as(bo, "no-such-net", "K7B") fails e and e.kind is :not_found
    check_in_as(bo, other_net, "K7A")
    check_in_as(ann, other_net, "K7Z")
    expect bo.send(Server.stations.roster(net)).map(it => copy it.operator) == [some("ann")]
  })
}

test "of three operators who ask for one call sign at once, one gets it" {
  play(() => {
    net = open_net(signed_in("admin"))
    operators = ["ann", "bo", "cy"].map(name => invited(name))
    simulate(only: [], () => {
      checking_in = Server.stations.check_in(net, station_named("K7A"))
      replies = tasks.map_index(3, i => operators[i].post_call(checking_in))
      expect replies.count(reply => reply.status() == 200) == 1
      expect replies.count(reply => reply.contains("already in this net")) == 2
    })
  })
}

test "only its operator or a controller changes a station" {
  play(() => {
    (admin, ann, bo) = (signed_in("admin"), invited("ann"), invited("bo"))
    net = open_net(admin)
    check_in_as(ann, net, "K7A")
    check_in_as(bo, net, "K7B")
    renaming = Server.stations.update(net, 0, Edit.of(station_named("K7A"), station_named("w7a")))
    expect bo.send(renaming) fails e and e.kind is :forbidden
    expect bo.send(Server.stations.set_on_air(net, 0, false)) fails e and e.kind is :forbidden
    expect add_by_voice(bo, net, "K7C") fails e and e.kind is :forbidden
    expect bo.send(Server.nets.my_standing(net)).may_work == [1]

    expect ann.send(renaming) == station_named("W7A")
    expect ann.send(
      Server.stations.update(net, 0, Edit.of(station_named("W7A"), station_named("k7b")))
    ) fails e and e.field == "call_sign"
    admin.send(Server.stations.set_on_air(net, 0, false))
    expect ann.send(Server.stations.roster(net)).map(it => it.is_on_air) == [false, true]
  })
}

test "a controller links a station that called by voice to an operator who has none" {
  play(() => {
    (admin, ann) = (signed_in("admin"), invited("ann"))
    net = open_net(admin)
    for call_sign in ["K7A", "K7B"] { add_by_voice(admin, net, call_sign) }
    to_ann = Edit.of(Link { operator_id: none }, Link { operator_id: id_of(admin, "ann") })
    expect ann.send(Server.stations.link(net, 1, to_ann)) fails e and e.kind is :forbidden
    _ = admin.send(Server.stations.link(net, 1, to_ann))
    expect ann.send(Server.nets.my_standing(net)).own_station == 1
    expect admin.send(Server.stations.link(net, 0, to_ann)) fails e
      and e.message == "ann already works K7B in this net."
  })
}

test "a station whose invited operator is deleted has no account, and can be linked again" {
  play(() => {
    (admin, _) = (signed_in("admin"), invited("bo"))
    net = open_net(admin)
    add_by_voice(admin, net, "K7A")
    admin.send(Server.people.invite("ann", "ann@example.com", :operator))
    (ann_id, bo_id) = (id_of(admin, "ann"), id_of(admin, "bo"))
    nobody = Link { operator_id: none }
    _ = admin.send(Server.stations.link(net, 0, Edit.of(nobody, Link { operator_id: ann_id })))
    admin.send(Server.people.withdraw(ann_id))
    expect admin.send(Server.stations.roster(net)).map(it => (copy it.link, copy it.operator))
      == [(nobody, none)]

    _ = admin.send(Server.stations.link(net, 0, Edit.of(nobody, Link { operator_id: bo_id })))
    expect admin.send(Server.stations.roster(net))[0].operator == "bo"
  })
}

test "a net takes 100 stations and no more" {
  play(() => {
    admin = signed_in("admin")
    net = open_net(admin)
    for number in 0..100 { add_by_voice(admin, net, "K{number}") }
    expect add_by_voice(admin, net, "K100") fails e and e.message.starts_with("This net is full")
  })
}

// ## Through the page

test "an operator checks in, corrects their call sign and signs off" with test_tabs {
  play(() => {
    net = open_net(signed_in("admin"))
    tab = invited("ann").open_tab("/")
    tab.click("Storm drill")
    tab.type("Call sign", "k7 a")
    tab.click("Check in")
    expect tab.is_visible("Enter a call sign of 2 to 12 letters and digits, with no spaces.")
    tab.type("Call sign", "k7a")
    tab.type("Location", "Library")
    tab.click("Check in")
    expect tab.is_visible("K7A") and tab.is_visible("Library · ann")

    tab.visit("/nets/{net}/stations/0")
    expect not tab.is_visible("Link an account")
    tab.click("Edit")
    tab.type("Call sign", "w7a")
    tab.click("Save")
    tab.click("Sign off")
    expect tab.is_visible("W7A") and tab.is_visible("Signed off")
    tab.click("Back on the air")
    expect not tab.is_visible("Signed off")
  })
}

test "a controller checks a station in by voice, and later links it" with test_tabs {
  play(() => {
    (admin, ann) = (signed_in("admin"), invited("ann"))
    net = open_net(admin)
    (desk, radio) = (admin.open_tab("/nets/{net}/stations"), ann.open_tab("/nets/{net}/stations"))
    desk.type(css("#call-sign"), "K7A")
    desk.type(css("[name=location]"), "Hospital")
    desk.click("Check in by voice")
    expect desk.value(css("#call-sign")) == "" and desk.is_focused(css("#call-sign"))
    expect becomes_true(2s, () => {
      radio.texts(css("tbody td"))
        == ["K7A", "Hospital", "By voice", "Nobody", "Nobody", "On the air"]
    })

    expect not radio.is_visible("Check in by voice")

    radio.visit("/nets/{net}/stations/0")
    expect not radio.is_visible("Sign off")
    desk.click("K7A")
    desk.click("Link an account")
    desk.type("Operator", "an")
    desk.click("ann (ann@example.com)")
    desk.press("escape")
    desk.click("Keep it")
    desk.click("Save")
    expect becomes_true(2s, () => radio.is_visible("Sign off"))

    desk.click("Link an account")
    expect desk.value("Operator") == "ann (ann@example.com)"
    desk.type("Operator", "")
    desk.press("tab")
    desk.click("Save")
    expect becomes_true(2s, () => not radio.is_visible("Sign off"))
  })
}
