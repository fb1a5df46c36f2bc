import calls { Edit, Seen }
import server/access_test { Customer }
import server/request_search
import server/scenarios { TestClient, anonymous }
import server/two_worlds
import ./board
import ./corrections
import ./handoffs { Hop }
import ./listing { CallId, Position }
import ./main { play }
import ./messages { NewMessage, NewReply }
import ./people
import ./stations { Link }
import ./testing/accounts { id_of, invited, signed_in }
import ./testing/drills { Drill, start_drill }
import ./testing/requests { add_by_voice, check_in_as, new_message, open_net, station_named, tick }

// This fails if a user can see or change what's another's, or use what's only for staff. It finds
// each export by itself. Everyone sees every net, so the queries about one are listed as shared.
test "each route keeps users apart" with scenarios {
  set_time_limit(5m)
  access_test.run(play, set_up_users, [
    :shared("/_calls/account/join"),
    :shared("/_calls/reset/*"),
    :shared("/_calls/board/of"),
    :shared("/_calls/logbook/*"),
    :shared("/_calls/messages/list"),
    :shared("/_calls/message_detail/one"),
    :shared("/_calls/nets/list"),
    :shared("/_calls/nets/one"),
    :shared("/_calls/nets/my_standing"),
    :shared("/_calls/stations/roster"),
    :shared("/_calls/stations/check_in"),
  ])
}

// The test above lets a `:shared` route send anything. This one plays a scene twice, changing only
// a secret, and fails if any route then sends an outsider something different.
test "only staff can tell what a member's email address is" with scenarios {
  set_time_limit(5m)
  two_worlds.run(play, worlds => {
    (admin, bo) = (signed_in("admin"), invited("bo"))
    _ = worlds.secretly_either(
      owner: admin,
      outsiders: [copy bo, anonymous()],
      () => admin.post_call(Server.people.invite("Ann", "ann@example.com", :operator)),
      () => admin.post_call(Server.people.invite("Ann", "amy@example.com", :operator)),
    )

    // The test can't make up these writes, which need an invitation, or a net with stations in it.
    everyone = admin.send(Server.people.list())
    ann = everyone.first_where(it => it.name == "Ann") else panic("not listed")
    expect bo.post_call(Server.people.withdraw(ann.id)).status() == 403
    expect anonymous().post_call(Server.people.withdraw(ann.id)).status() == 401
    net_id = open_net(admin, "Drill")
    check_in_as(bo, net_id, "K7A")
    check_in_as(admin, net_id, "K7B")
    tick(bo, net_id, listener: 0, speaker: 1)
    _ = bo.send(Server.messages.log(net_id, new_message(0, 1)))
  })
}

test "nothing tells a station what a message says before it has arrived" with scenarios {
  set_time_limit(5m)
  two_worlds.run(play, worlds => {
    (drill, stranger) = (start_drill(), invited("cy"))
    cots = new_message(0, 1)
    _ = worlds.secretly_either(
      owner: drill.ann,
      outsiders: [copy drill.bo, stranger, anonymous()],
      () => drill.ann.post_call(Server.messages.log(drill.net, cots)),
      () => drill.ann.post_call(Server.messages.log(drill.net, NewMessage {
        ..cots,
        text: "Mr Lee is safe",
      })),
    )
  })
}

// Bo's station held the message for a while, and Cy works the station 0 of another net.
test "a text stays hidden from a station that lost it, and from other nets" with scenarios {
  set_time_limit(5m)
  two_worlds.run(play, worlds => {
    (drill, cy) = (start_drill(), invited("cy"))
    other_net = open_net(drill.controller, "Another drill")
    check_in_as(cy, other_net, "K7A")
    add_by_voice(drill.controller, other_net, "K7B")
    _ = cy.send(Server.messages.log(other_net, new_message(0, 1)))
    cots = new_message(0, 3)
    _ = worlds.secretly_either(
      owner: drill.ann,
      outsiders: [copy drill.bo, cy],
      () => drill.ann.post_call(Server.messages.log(drill.net, cots)),
      () => drill.ann.post_call(Server.messages.log(drill.net, NewMessage {
        ..cots,
        text: "Mr Lee is safe",
      })),
    )

    drill.pass(1, to: 1)
    drill.take_back(1)
  })
}

// This sends generated requests as each kind of person, and fails if one breaks a rule or gets
// a 500.
test "no request breaks a rule" (seed: request_search.Seed) with scenarios {
  set_time_limit(10m)
  request_search.run(play, seed, set_up_users)
}

// List what a lower role may use after `except`, so that a route that's added later is refused too.
const only_for_admins = """
  /_calls/people/* except /_calls/people/list /_calls/people/invite /_calls/people/withdraw
  /_calls/people/set_disabled
  """

// This is called for each of two users, on one server. If the test can't make an export work, it
// prints a line to add here, and a release waits for that.
fn set_up_users(name: Str) -> Customer {
  (user, signed_out, admin) = (invited(name), invited("old-{name}"), signed_in("admin"))
  expect signed_out.post("/_calls/sign_out", "").status() == 204
  (clerk, leaver) = (invited("clerk-{name}", :controller), invited("left-{name}", :controller))
  (clerk_id, leaver_id) = (id_of(admin, "clerk-{name}"), id_of(admin, "left-{name}"))
  net_id = open_net(admin, "Drill for {name}")
  check_in_as(user, net_id, "K7A")
  check_in_as(leaver, net_id, "LEAVER")
  _ = user.send(
    Server.stations.update(net_id, 0, Edit.of(station_named("K7A"), station_named("W7A")))
  )
  tick(user, net_id, listener: 0, speaker: 1)
  _ = user.send(Server.messages.log(net_id, new_message(0, 1)))
  correct_two_messages(admin, user, net_id)
  add_by_voice(admin, net_id, "VOICE")
  linking = Edit.of(Link { operator_id: none }, Link { operator_id: clerk_id })
  _ = admin.send(Server.stations.link(net_id, 2, linking))
  admin.send(Server.people.invite("Late", "late-{name}@example.com", :operator))
  Customer {
    people: [user],
    staff: [copy admin, copy clerk],  // They may see every user's data.
    staff_only: [
      "/_calls/people/*", "/_calls/corrections/set_urgency", "/_calls/corrections/take_back",
      "/_calls/handoffs/*", "/_calls/practice/open", "/_calls/nets/close", "/_calls/nets/open",
      "/_calls/nets/reopen", "/_calls/nets/update", "/_calls/stations/check_in_by_voice",
      "/_calls/stations/link",
    ],
    refused: [(signed_out, "/_calls/account/my_name"), (clerk, only_for_admins)],
    leavers: [(leaver, admin.new_call(Server.people.set_disabled(leaver_id, true)))],
  }
}

// The tests above can't make up a request about a message, so this sends one of each kind.
fn correct_two_messages(admin: TestClient, user: TestClient, net_id: Str) {
  tick(admin, net_id, listener: 1, speaker: 0)
  _ = user.send(Server.messages.log(net_id, new_message(0, 1)))
  user.send(Server.corrections.withdraw(Seen.of(Position {
    net_id,
    number: 2,
    revision: 0,
    holder: 0,
  })))

  from = Position { net_id, number: 1, revision: 0, holder: 0 }
  admin.send(Server.handoffs.cancel(call_from(admin, from)))
  _ = admin.send(Server.handoffs.not_heard(call_from(admin, from)))
  tick(admin, net_id, listener: 1, speaker: 0)
  delivered = admin.send(Server.handoffs.record(call_from(admin, from)))
  reply_both_ways(admin, user, net_id)
  admin.send(Server.corrections.take_back(Seen.of(delivered)))
  admin.send(Server.corrections.set_urgency(Seen.of(Position { ..from, revision: 2 }), :priority))
}

// The admin answers message 1 for its addressee, and the user answers that in turn.
fn reply_both_ways(admin: TestClient, user: TestClient, net_id: Str) {
  answer = NewReply { urgency: :routine, text: "Will do" }
  number = admin.send(Server.messages.reply(net_id, 1, answer))
  from = Position { net_id, number, revision: 0, holder: 1 }
  _ = admin.send(Server.handoffs.record(call_from(admin, from, receiver: 0)))
  _ = user.send(Server.messages.reply(net_id, number, answer))
}

fn call_from(admin: TestClient, from: Position, receiver: Int = 1) -> Seen<CallId> {
  _ = admin.send(Server.handoffs.call(Seen.of(Hop { from, receiver })))
  Seen.of(admin.send(Server.board.of(from.net_id)).under_way?.call else panic("it wasn't called"))
}
