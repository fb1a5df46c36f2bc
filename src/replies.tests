// Replying to a message.
import calls { Seen }
import tasks
import test_tabs { BrowserTab, css }
import server/scenarios { TestClient, kill, start, wait }
import ./board
import ./corrections
import ./main { play }
import ./message_detail
import ./messages { NewMessage, NewReply }
import ./nets { Tally }
import ./testing/accounts { invited, signed_in }
import ./testing/drills { Drill, answer_text, call_signs, question_text }
import ./testing/requests { check_in_as, open_net, tick }

with scenarios

// K7A to K7D lie in a line, and Ann, Bo, Cy and Di work them. Ann's question is message 1, and has
// been delivered to Cy. Returns the drill, Cy and Di.
fn start_with_question() -> (Drill, TestClient, TestClient) {
  controller = signed_in("admin")
  drill = Drill { net: open_net(controller), controller, ann: invited("ann"), bo: invited("bo") }
  (cy, di) = (invited("cy"), invited("di"))
  for id, operator in [copy drill.ann, copy drill.bo, copy cy, copy di] {
    check_in_as(operator, drill.net, call_signs[id])
  }

  for id in 1..4 { drill.tick_both_ways(id - 1, id) }
  asking = NewMessage { origin: 0, destination: 2, urgency: :welfare, text: question_text }
  _ = drill.ann.send(Server.messages.log(drill.net, asking))
  for receiver in [1, 2] { drill.pass(1, to: receiver) }
  (drill, cy, di)
}

test "a reply goes back to the sender, with the next number and a route of its own" {
  play(() => {
    (drill, cy, _) = start_with_question()
    expect drill.reply(cy, to: 1) == 2
    expect drill.last_line()
      == "Message 2 was logged as welfare, from K7C for K7A, in reply to message 1."
    queue = cy.send(Server.board.of(drill.net)).queue
    expect queue.map(it => it.route.map(stop => copy stop.call_sign)) == [["K7C", "K7B", "K7A"]]

    drill.log(2, 0)
    expect drill.last_line() == "Message 3 was logged as routine, from K7C for K7A."
  })
}

test "only the addressee's operator or a controller can reply, and only in an open net" {
  play(() => {
    (drill, cy, di) = start_with_question()
    for outsider in [copy drill.ann, copy drill.bo, di, invited("ed")] {
      expect drill.reply(outsider, to: 1) fails e and e.kind is :forbidden
    }

    expect drill.reply(cy, to: 2) fails e and e.kind is :not_found
    drill.controller.send(Server.nets.close(Seen.of(Tally { net_id: drill.net, undelivered: 0 })))
    for author in [cy, copy drill.controller] {
      expect drill.reply(author, to: 1) fails e and e.message.starts_with("This net has closed.")
    }
  })
}

test "nobody can reply to a message that's waiting, under way or withdrawn" {
  play(() => {
    (drill, cy, _) = start_with_question()
    drill.log(0, 2)
    for step, whereabouts in ["is now at K7A", "is now at K7A", "has been withdrawn"] {
      if step == 1 { drill.call(2, to: 1) }
      if step == 2 {
        drill.cancel(2)
        drill.controller.send(Server.corrections.withdraw(drill.seen(2)))
      }

      for author in [copy cy, copy drill.controller] {
        expect drill.reply(author, to: 2) fails e
          and e.message == "Only a delivered message can be replied to. Message 2 {whereabouts}."
      }
    }
  })
}

test "logging a reply changes no other message, and no call" {
  play(() => {
    (drill, cy, _) = start_with_question()
    drill.log(2, 3)
    drill.call(2, to: 3)
    (before, call) = (cy.send(Server.messages.list(drill.net)), drill.call_of(2).value)
    expect drill.reply(cy, to: 1) == 3
    expect cy.send(Server.messages.list(drill.net))[..2] == before
      and drill.call_of(2).value == call
  })
}

test "of replies that are logged as the delivery is taken back, only those before it are saved" {
  play(() => {
    (drill, cy, _) = start_with_question()
    replying =
      Server.messages.reply(drill.net, 1, NewReply { urgency: :welfare, text: answer_text })
    taking_back = Server.corrections.take_back(drill.seen(1))
    simulate(only: [], () => {
      statuses = tasks.map_index(3, i => match i {
        0 => cy.post_call(replying).status()
        1 => drill.controller.post_call(taking_back).status()
        else => drill.controller.post_call(replying).status()
      })

      saved = [statuses[0], statuses[2]].count(status => status == 200)
      expect statuses[1] == 200 and statuses.count(status => status == 400) == 2 - saved
      expect cy.send(Server.messages.list(drill.net)).size == 1 + saved
      expect drill.last_line() == "Message 1 was taken back from K7C to K7B."
    })
  })
}

// ## What the screens show

fn open_message(drill: Drill, reader: TestClient, number: Int) -> BrowserTab {
  reader.open_tab("/nets/{drill.net}/messages/{number}")
}

fn replies_on(tab: BrowserTab) -> List<Text> { tab.texts(css(".replies a, .replies .end")) }

const hidden_original =
  "Only controllers and the stations that it has reached can read that message."

test "a message lists its reply and where that is, and the reply shows the question"
    with test_tabs {
  play(() => {
    (drill, cy, _) = start_with_question()
    tab = open_message(drill, drill.ann, 1)
    expect not tab.is_visible("Replies") and tab.count(css(".original")) == 0
    _ = drill.reply(cy, to: 1)
    wait(2s)
    expect replies_on(tab) == ["Message 2", "Waiting at K7C"]
    drill.call(2, to: 1)
    wait(2s)
    expect replies_on(tab) == ["Message 2", "Under way from K7C to K7B"]
    drill.record(2)
    drill.pass(2, to: 0)
    wait(2s)
    expect replies_on(tab) == ["Message 2", "Delivered to K7A"]

    tab.click("Message 2")
    expect tab.texts(css(".original h2, .wording"))
      == ["In reply to message 1", question_text, answer_text]
    tab.click("message 1")
    expect tab.address() == "/nets/{drill.net}/messages/1"
  })
}

test "a reply outlasts its message's delivery, and a restart" with test_tabs {
  play(() => {
    (drill, cy, _) = start_with_question()
    tick(drill.bo, drill.net, listener: 1, speaker: 2, is_heard: false)
    expect drill.reply(cy, to: 1) == 2
    before = drill.message(2)
    drill.take_back(1)
    kill()
    start([])
    expect drill.message(2) == before

    desk = open_message(drill, drill.controller, 2)
    expect desk.texts(css(".whereabouts h2, .original h2, .wording"))
      == ["No route from K7C", "In reply to message 1", question_text, answer_text]
    desk.click("message 1")
    expect replies_on(desk) == ["Message 2", "No route from K7C"]

    // A station that loses a message can no longer read it, even on its own reply's screen.
    expect open_message(drill, cy, 2).texts(css(".original > *, .wording"))
      == ["In reply to message 1", hidden_original, answer_text]
  })
}

test "a relay that carried only the reply can't read the question" with test_tabs {
  play(() => {
    (drill, cy, di) = start_with_question()
    tick(drill.ann, drill.net, listener: 0, speaker: 3)
    _ = drill.reply(cy, to: 1)
    drill.pass(2, to: 3)
    tab = open_message(drill, di, 2)
    expect tab.texts(css(".original > *, .wording"))
      == ["In reply to message 1", hidden_original, answer_text]
    expect not tab.received_text().contains("Edith")

    // And one that carried only the question can't read the reply.
    expect open_message(drill, drill.bo, 2).texts(css(".wording")) == [question_text]
  })
}

// ## The form

// Opens the form, and types the answer.
fn begin_reply(drill: Drill, author: TestClient, to: Int) -> BrowserTab {
  tab = open_message(drill, author, to)
  tab.click("Reply")
  tab.type(css("textarea"), answer_text)
  tab
}

test "the form has the addresses swapped and fixed, and logs the reply once" with test_tabs {
  play(() => {
    (drill, cy, _) = start_with_question()
    tab = begin_reply(drill, cy, to: 1)
    expect tab.texts(css("form .addresses")) == ["From K7C for K7A"]
      and tab.count(css("select")) == 0
    expect tab.is_checked(css("[value=welfare]"))
    tab.set_network(each(:ok, :lost_request(1), :lost_reply(1), :repeat(5s)))
    tab.click("Log it")
    wait(45s)
    expect tab.count(css("form")) == 0 and replies_on(tab) == ["Message 2", "Waiting at K7C"]
    expect drill.last_line()
      == "Message 2 was logged as welfare, from K7C for K7A, in reply to message 1."
    expect cy.send(Server.message_detail.one(drill.net, 2)).text == answer_text
  })
}

test "a message can have several replies, and a reply can be answered in turn" with test_tabs {
  play(() => {
    (drill, cy, _) = start_with_question()
    for (author, urgency) in [(copy drill.controller, "priority"), (cy, "routine")] {
      form = begin_reply(drill, author, to: 1)
      form.click(css("[value={urgency}]"))
      form.click("Log it")
    }

    for receiver in [1, 0] { drill.pass(2, to: receiver) }
    tab = open_message(drill, drill.ann, 2)
    tab.click("Reply")
    expect tab.is_checked(css("[value=priority]"))
    tab.type(css("textarea"), "Her son is on his way.")
    tab.click("Log it")
    tab.click("Message 4")
    expect tab.texts(css(".original h2, .wording"))
      == ["In reply to message 2", answer_text, "Her son is on his way."]
    expect not tab.screen().contains(question_text)

    logged = [2, 3, 4].map(number => drill.message(number))
    expect logged.map(it => (it.origin.id, it.destination.id, it.urgency))
      == [(2, 0, :priority), (2, 0, :routine), (0, 2, :priority)]
    expect replies_on(open_message(drill, drill.ann, 1))
      == ["Message 2", "Delivered to K7A", "Message 3", "Waiting at K7C"]
  })
}

fn offers_reply(drill: Drill, reader: TestClient, number: Int) -> Bool {
  open_message(drill, reader, number).is_visible("Reply")
}

test "Reply is offered only to those who may use it, and only while they may" with test_tabs {
  play(() => {
    (drill, cy, di) = start_with_question()
    (controller, authors) = (drill.controller, [cy, copy drill.controller])
    expect authors.all(it => offers_reply(drill, it, 1))
    expect not [copy drill.ann, copy drill.bo, di].any(it => offers_reply(drill, it, 1))

    drill.log(0, 2)
    expect not authors.any(it => offers_reply(drill, it, 2))
    drill.call(2, to: 1)
    expect not authors.any(it => offers_reply(drill, it, 2))
    drill.cancel(2)
    controller.send(Server.corrections.withdraw(drill.seen(2)))
    expect not authors.any(it => offers_reply(drill, it, 2))

    controller.send(Server.nets.close(Seen.of(Tally { net_id: drill.net, undelivered: 0 })))
    expect not authors.any(it => offers_reply(drill, it, 1))
  })
}

test "a reply that's being typed waits for a delivery that was taken back" with test_tabs {
  play(() => {
    (drill, cy, _) = start_with_question()
    tab = begin_reply(drill, cy, to: 1)
    drill.take_back(1)
    drill.controller.send(Server.corrections.set_urgency(drill.seen(1), :emergency))
    wait(each(0s, 5s))
    tab.click("Log it")
    expect tab.has_text(css("form"), "Message 1 is now at K7B.")
    expect tab.value(css("textarea")) == answer_text

    drill.pass(1, to: 2)
    wait(each(0s, 5s))
    tab.click("Log it")
    expect tab.is_visible("Logged as message 2.")
    saved = cy.send(Server.message_detail.one(drill.net, 2))
    expect saved.text == answer_text and saved.message.urgency is :welfare
  })
}

test "a reply that's being typed survives a stray Escape, and gets into no other form"
    with test_tabs {
  play(() => {
    (drill, cy, _) = start_with_question()
    tab = begin_reply(drill, cy, to: 1)
    tab.press("escape")
    expect tab.value(css("textarea")) == answer_text
    tab.reload()
    tab.click("Log a message")
    expect tab.value(css("textarea")) == "" and tab.is_checked(css("[value=routine]"))
  })
}
