import test_tabs { css }
import server/scenarios { wait }
import ./handoffs
import ./main { play }
import ./message_detail
import ./testing/drills { Drill, start_drill }
import ./testing/requests { tick }
import ./testing/screens { ends_of }

with scenarios

fn queued(drill: Drill) -> List<Int> { drill.board().queue.map(it => it.message.number) }

test "a controller takes back a delivery, and the message waits again" {
  play(() => {
    drill = start_drill()
    drill.log(0, 1)
    drill.pass(1, to: 1)
    taking_back = Server.corrections.take_back(drill.seen(1))
    expect drill.ann.send(taking_back) fails e and e.kind is :forbidden
    drill.controller.send(taking_back)
    expect queued(drill) == [1] and drill.message(1).holder.call_sign == "K7A"
    expect drill.bo.send(Server.message_detail.one(drill.net, 1)).text is none
    expect drill.controller.send(Server.corrections.take_back(drill.seen(1))) fails e
      and e.message == "That message hasn't been passed on yet."
  })
}

test "two controllers who take back the same hop undo only one" {
  play(() => {
    drill = start_drill()
    drill.log(0, 3)
    for relay in [1, 2] { drill.pass(1, to: relay) }
    taking_back = Server.corrections.take_back(drill.seen(1))
    drill.controller.send(taking_back)
    expect drill.controller.send(taking_back) fails e
      and e.message == "Someone else got there first. Message 1 is now at K7B."
  })
}

test "a late call is refused, even though the message has gone and come back" {
  play(() => {
    drill = start_drill()
    drill.log(0, 3)
    late = Server.handoffs.call(drill.hop(1, to: 1))
    drill.pass(1, to: 1)
    drill.take_back(1)
    expect drill.controller.send(late) fails e and e.code == "changed_elsewhere"
    expect drill.receivers(1) == [] and queued(drill) == [1]
  })
}

test "a controller changes an urgency, and the queue follows" {
  play(() => {
    drill = start_drill()
    for _ in 0..2 { drill.log(0, 1) }
    raising = Server.corrections.set_urgency(drill.seen(2), :priority)
    expect drill.ann.send(raising) fails e and e.kind is :forbidden
    drill.controller.send(raising)
    expect queued(drill) == [2, 1]

    drill.pass(2, to: 1)
    expect drill.controller.send(Server.corrections.set_urgency(drill.seen(2), :routine)) fails e
      and e.message == "That message is no longer waiting."
  })
}

test "an operator withdraws their message until it leaves, and a controller until it arrives" {
  play(() => {
    drill = start_drill()
    for destination in [2, 2, 1] { drill.log(0, destination) }
    for number in [2, 3] { drill.pass(number, to: 1) }
    expect drill.bo.send(Server.corrections.withdraw(drill.seen(each(1, 2)))) fails e
      and e.kind is :forbidden
    expect drill.ann.send(Server.corrections.withdraw(drill.seen(2))) fails e
      and e.kind is :forbidden
    expect drill.controller.send(Server.corrections.withdraw(drill.seen(3))) fails e
      and e.kind is :invalid

    drill.ann.send(Server.corrections.withdraw(drill.seen(1)))
    drill.controller.send(Server.corrections.withdraw(drill.seen(2)))
    expect queued(drill) == [] and drill.board().stranded == []
    expect drill.pass(1, to: 1) fails e and e.message == "Message 1 has been withdrawn."
    expect drill.controller.send(Server.corrections.take_back(drill.seen(2))) fails e
      and e.kind is :invalid
  })
}

// ## Through the page

test "a controller picks the other of two equal relays, and then takes that back" with test_tabs {
  play(() => {
    drill = start_drill()
    for (listener, speaker) in [(2, 0), (3, 1)] {
      tick(drill.controller, drill.net, listener, speaker)
    }

    drill.log(0, 3)
    tab = drill.controller.open_tab("/nets/{drill.net}/messages/1")
    expect tab.texts(css(".whereabouts button")) == ["Call hop to K7B", "Call hop to K7C"]
    expect not tab.is_visible("Take back")
    wait(2m)
    tab.click("Call hop to K7C")
    expect tab.texts(css(".script"))
      == ["“K7A, pass your routine number 1 to K7C, for relay to K7D.”"]
    tab.click("Record handoff")
    tab.click("Message 1")
    expect tab.is_visible("Waiting at K7C") and tab.is_visible("1 hop to go: K7C → K7D")
    expect ends_of(tab, ".map .hop") == ("K7C", "K7D")
    expect tab.texts(css(".trail li > span")) == ["Logged at K7A", "K7A passed it to K7C"]
    expect tab.texts(css(".trail time")) == ["9:00 AM", "9:02 AM"]

    tab.click("Take back")
    tab.click("Take it back")
    expect tab.is_visible("Waiting at K7A") and tab.count(css(".trail li")) == 1
  })
}

test "a message that's outranked can't be passed until its urgency is raised" with test_tabs {
  play(() => {
    drill = start_drill()
    drill.log(0, 1, :priority)
    drill.log(0, 1, :routine)
    tab = drill.controller.open_tab("/nets/{drill.net}/messages/2")
    expect tab.is_visible("Message 1 is more urgent, so it goes first.")
    expect not tab.is_visible("Call hop to K7B")
    tab.click("Change urgency")
    tab.click("Priority")
    wait(1s)
    for label in ["Call hop to K7B", "Record handoff", "#2"] { tab.click(label) }
    expect tab.is_visible("Delivered to K7B") and not tab.is_visible("Withdraw")
  })
}

test "an operator withdraws a message, and the list shows where each one is" with test_tabs {
  play(() => {
    drill = start_drill()
    for (origin, destination) in [(0, 1), (0, 1), (0, 3), (3, 0)] { drill.log(origin, destination) }
    for number in [2, 3] { drill.pass(number, to: 1) }
    address = "/nets/{drill.net}/messages/1"
    expect not drill.bo.open_tab(address).is_visible("Withdraw")

    tab = drill.ann.open_tab(address)
    expect not tab.is_visible("Change urgency") and not tab.is_visible("Call hop to K7B")
    tab.click("Withdraw")
    tab.click("Withdraw it")
    expect tab.is_visible("Withdrawn at K7A")
    tab.click("Messages")
    expect tab.texts(css("td:nth-child(5)")) == ["K7D", "K7B", "K7B", "K7A"]
    expect tab.texts(css("td .status")) == ["No route", "Waiting", "Delivered", "Withdrawn"]
  })
}
