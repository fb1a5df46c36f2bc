import test_tabs { css }
import server/scenarios
import ./account { joined, signed_in }
import ./main { play }

test "a controller opens a practice net that has something to pass" with scenarios, test_tabs {
  play(() => {
    expect joined("ann").send(Server.practice.open()) fails e and e.kind is :forbidden
    tab = signed_in("admin").open_tab("/")
    tab.click("Try a practice net")
    expect tab.texts(css(".remaining")) == ["3 hops to go: WB7XHS → KD7XFS → KB7XRT → WA7XMH"]
    expect tab.texts(css(".queue a")) == ["#5", "#2", "#1"]
    expect tab.texts(css(".stranded a")) == ["#4"]
  })
}
