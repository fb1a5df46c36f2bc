import tasks
import test_tabs { css }
import server/scenarios { wait }
import ./main { play }
import ./message_detail
import ./testing/accounts { invited }
import ./testing/drills { Drill, start_drill }
import ./testing/requests { new_message }

with scenarios

test "an operator logs a message from their own station to another in the net" {
  play(() => {
    Drill { net, ann, .. } = start_drill()
    expect ann.send(Server.messages.log(net, new_message(1, 2))) fails e and e.kind is :forbidden
    expect ann.send(Server.messages.log(net, new_message(0, 0))) fails e
      and e.field == "destination"
    expect ann.send(Server.messages.log(net, new_message(0, 4))) fails e and e.kind is :not_found
    expect ann.send(Server.messages.log(net, new_message(0, 3))) == 1
  })
}

test "messages that are logged at once get different numbers" {
  play(() => {
    Drill { net, ann, bo, .. } = start_drill()
    operators = [ann, bo]
    simulate(only: [], () => {
      numbers =
        tasks.map_index(2, i => operators[i].send(Server.messages.log(net, new_message(i, 3))))
      expect numbers.sorted() == [1, 2]
    })
  })
}

test "one operator can't use up a net's messages, and so shut out an emergency" {
  set_time_limit(2m)
  play(() => {
    Drill { net, ann, bo, .. } = start_drill()
    for _ in 0..999 {
      if ann.post_call(Server.messages.log(net, new_message(0, 1))).status() != 200 { break }
    }

    expect bo.post_call(Server.messages.log(net, new_message(1, 0, :emergency))).status() == 200
  })
}

test "everyone sees a message, but only a controller and its station read it" {
  play(() => {
    drill = start_drill()
    drill.log(0, 1)
    reading = Server.message_detail.one(drill.net, 1)
    expect drill.controller.send(reading).text == "Send 20 cots"
    expect drill.ann.send(reading).text == "Send 20 cots"
    for outsider in [copy drill.bo, invited("cy")] {
      expect outsider.send(reading).text is none
      expect outsider.send(reading).message.destination.call_sign == "K7B"
    }
  })
}

// ## Through the page

test "a message is logged once, whatever the network does" with test_tabs {
  play(() => {
    drill = start_drill()
    tab = drill.ann.open_tab("/nets/{drill.net}")
    tab.click("Log a message")
    expect tab.texts(css("[name=origin] option")) == ["Choose…", "K7A"]
    expect tab.texts(css("[name=destination] option")) == ["Choose…", "K7B", "K7C", "K7D"]
    tab.type("Addressee", "K7C")
    tab.click(css("[value=priority]"))
    tab.type(css("textarea"), "Send water")
    tab.set_network(each(:ok, :lost_request(1), :lost_reply(1), :repeat(5s)))
    tab.click("Log it")
    wait(45s)

    tab.click("Messages")
    expect tab.texts(css("tbody td"))
      == ["#1", "Priority", "K7A", "K7C", "K7A", "Waiting", "9:00 AM"]
    tab.click("#1")
    expect tab.is_visible("Send water")
  })
}

test "a controller logs a message for any station, and has to say who it's for" with test_tabs {
  play(() => {
    drill = start_drill()
    tab = drill.controller.open_tab("/nets/{drill.net}")
    tab.click("Log a message")
    tab.type("Sender", "K7D")
    tab.click("Log it")
    expect tab.count(css(".field-error")) == 1
    tab.type("Addressee", "K7B")
    tab.click("Log it")
    expect tab.is_visible("Logged as message 1.")

    addressee = drill.bo.open_tab("/nets/{drill.net}/messages/1")
    expect addressee.is_visible("From K7D for K7B") and addressee.is_visible("Routine")
    expect addressee.is_visible("You can read this once it has reached your station by radio.")
    expect not invited("cy").open_tab("/nets/{drill.net}").is_visible("Log a message")
  })
}

test "a stray Escape doesn't throw away a message that's being typed" with test_tabs {
  play(() => {
    drill = start_drill()
    tab = drill.ann.open_tab("/nets/{drill.net}")
    tab.click("Log a message")
    tab.type(css("textarea"), "Send 20 cots")
    tab.press("escape")
    expect tab.count(css("textarea")) == 1 and tab.value(css("textarea")) == "Send 20 cots"
  })
}
