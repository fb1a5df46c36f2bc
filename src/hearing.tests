import tasks
import test_tabs { css }
import server/scenarios { becomes_true, wait }
import ./main { play }
import ./stations
import ./testing/accounts { invited, signed_in }
import ./testing/requests { add_by_voice, check_in_as, heard_by_each, open_net, tick }
import ./testing/screens { ends_of }

with scenarios

test "an operator ticks only what their own station hears" {
  play(() => {
    (admin, ann) = (signed_in("admin"), invited("ann"))
    net = open_net(admin)
    check_in_as(ann, net, "K7A")
    add_by_voice(admin, net, "K7B")
    expect tick(ann, net, listener: 1, speaker: 0) fails e and e.kind is :forbidden
    expect tick(ann, net, listener: 0, speaker: 0) fails e and e.kind is :invalid
    expect tick(ann, net, listener: 0, speaker: 2) fails e and e.kind is :not_found

    for _ in 0..2 { tick(ann, net, listener: 0, speaker: 1) }
    expect heard_by_each(ann, net) == [[1], []]
    tick(ann, net, listener: 0, speaker: 1, is_heard: false)
    expect heard_by_each(ann, net) == [[], []]
  })
}

test "ticks that an operator and a controller make at once are all kept" {
  play(() => {
    workers = [invited("ann"), signed_in("admin")]
    net_id = open_net(workers[1])
    check_in_as(workers[0], net_id, "K7A")
    for call_sign in ["K7B", "K7C"] { add_by_voice(workers[1], net_id, call_sign) }
    simulate(only: [], () => {
      _ = tasks.map_index(2, i => {
        workers[i].post_call(
          Server.hearing.set_heard(Path { net_id, listener: 0, speaker: i + 1 }, true)
        )
      })

      expect heard_by_each(workers[0], net_id) == [[1, 2], [], []]
    })
  })
}

test "a tick works one way, shows to others, and goes back if it can't be saved" with test_tabs {
  play(() => {
    (admin, ann) = (signed_in("admin"), invited("ann"))
    net = open_net(admin)
    check_in_as(ann, net, "K7A")
    for call_sign in ["K7B", "K7C"] { add_by_voice(admin, net, call_sign) }
    (radio, desk) = (ann.open_tab("/nets/{net}"), admin.open_tab("/nets/{net}/stations"))
    radio.click("Hears K7B")
    expect becomes_true(2s, () => desk.texts(css("td.hears")) == ["K7B", "Nobody", "Nobody"])
    expect desk.texts(css("td.heard-by")) == ["Nobody", "K7A", "Nobody"]

    radio.set_network(:offline)
    radio.click("Hears K7C")
    expect radio.is_checked("Hears K7C")
    wait(1m)
    expect radio.is_checked("Hears K7B") and not radio.is_checked("Hears K7C")

    radio.set_network(:ok)
    other_station = ann.open_tab("/nets/{net}/stations/1")
    expect other_station.is_disabled("Hears K7A") and not other_station.is_checked("Hears K7A")
  })
}

test "the map has a line for two-way hearing, and an arrow toward a one-way listener"
    with test_tabs {
  play(() => {
    admin = signed_in("admin")
    net = open_net(admin)
    tab = admin.open_tab("/nets/{net}")
    expect tab.is_visible("Stations will be drawn here as they check in.")
    for call_sign in ["K7A", "K7B", "K7C", "K7D"] { add_by_voice(admin, net, call_sign) }
    for (listener, speaker) in [(0, 1), (1, 0), (1, 2), (3, 0), (0, 3)] {
      tick(admin, net, listener, speaker)
    }

    admin.send(Server.stations.set_on_air(net, 3, false))

    wait(2s)
    expect tab.count(css(".map .wire")) == 2 and tab.count(css(".map .off-air")) == 1
    expect ends_of(tab, ".map .wire:not(.one-way)") == ("K7B", "K7A")
    expect ends_of(tab, ".map .one-way") == ("K7C", "K7B")
    expect tab.attribute(css(".map .one-way"), "aria-label") == "K7B hears K7C"
    tab.click("Station K7C")
    expect tab.texts(css(".caption")) == ["K7C · Hears: Nobody · Heard by: K7B"]
    expect tab.count(css(".map .faint")) == 1
    tab.click(css(".caption a"))
    expect tab.address() == "/nets/{net}/stations/2" and tab.count(css(".map .faint")) == 1
  })
}
