import test_tabs { css }
import server/scenarios
import ./main { play }
import ./testing/accounts { invited, signed_in }

test "a controller opens a practice net that has something to pass" with scenarios, test_tabs {
  play(() => {
    expect invited("ann").send(Server.practice.open()) fails e and e.kind is :forbidden
    tab = signed_in("admin").open_tab("/")
    tab.click("Try a practice net")
    expect tab.texts(css(".remaining")) == ["3 hops to go: WB7XHS → KD7XFS → KB7XRT → WA7XMH"]
    expect tab.texts(css(".queue a")) == ["#5", "#2", "#1"]
    expect tab.texts(css(".stranded a")) == ["#4"]
    expect tab.texts(css(".sides .frequency")) == ["146.550", "146.580"]
  })
}

test "no screen panics when a controller presses things at random" with scenarios, test_tabs {
  set_time_limit(5m)
  play(() => {
    controller = signed_in("admin")
    net = controller.send(Server.practice.open())
    tab = controller.open_tab("/nets/{net}{each("", "/messages/3", "/stations/4", "/stations/99")}")
    tab.run_random_steps(40)
  })
}
