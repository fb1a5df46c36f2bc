import server/scenarios
import ./account { signed_in }
import ./handoffs { call_hop, called, receivers }
import ./main
import ./messages { Drill }
import ./nets

// The last release that had one call at a time saved these. They have a net of the stations K7A to
// K7H, with message 1 under way from K7A to K7B, and 2 waiting at K7E for K7F.
const first_file: [u8] = embed "../test/one_call/state.0"
const second_file: [u8] = embed "../test/one_call/state.1"
const end_file: [u8] = embed "../test/one_call/state.end"

test "a net that was saved before there were side frequencies keeps its call" with scenarios {
  files = [
    ("data/state.0", first_file),
    ("data/state.1", second_file),
    ("data/state.end", end_file),
  ]
  main.play(admin: "cora", files: files, () => {
    cora = signed_in("cora")
    saved = cora.send(Server.nets.list())[0]
    expect saved.details == NetDetails { name: "Storm drill", frequency: "146.520" }

    drill = Drill { net: saved.id, controller: cora, ann: cora, bo: cora }
    expect call_hop(drill, 2, to: 5) fails e
      and e.message.starts_with("Message 1 is under way from K7A to K7B.")
    _ = cora.send(Server.handoffs.record(called(drill)))
    expect receivers(drill, 1) == ["K7B"]
  })
}
