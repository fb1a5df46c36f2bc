import server/scenarios
import ./main
import ./nets
import ./testing/accounts { signed_in }
import ./testing/drills { Drill, on_550, on_main }
import ./testing/requests { set_frequencies }

// The last release that had one call at a time saved these. They have a net of the stations K7A to
// K7H, with message 1 under way from K7A to K7B, and 2 waiting at K7E for K7F.
const first_file: [u8] = embed "../test/one_call/state.0"
const second_file: [u8] = embed "../test/one_call/state.1"
const end_file: [u8] = embed "../test/one_call/state.end"

test "a net that was saved before there were side frequencies keeps its call" with scenarios {
  files = [
    ("data/state.0", first_file),
    ("data/state.1", second_file),
    ("data/state.end", end_file),
  ]
  main.play(admin: "cora", files: files, () => {
    cora = signed_in("cora")
    saved = cora.send(Server.nets.list())[0]
    expect saved.details == NetDetails { name: "Storm drill", frequency: "146.520" }

    drill = Drill { net: saved.id, controller: cora, ann: cora, bo: cora }
    expect drill.under_way() == [(1, :only)]
    expect set_frequencies(cora, saved.id, "146.520", ["146.550"]).status() == 200
    expect drill.under_way() == [(1, on_main)]
    expect drill.call(2, to: 5, on_550) fails e
      and e.message.starts_with("Message 1 is under way from K7A to K7B.")
    drill.record(1)
    expect drill.receivers(1) == ["K7B"] and drill.offered() == (2, on_550)
  })
}
