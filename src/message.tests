import server/scenarios { anonymous, checkpoint }
import ./main
import ./message_detail
import ./nets
import ./reset
import ./testing/accounts { mailed_code, signed_in }
import ./testing/drills { Drill, question_text }

// The last release that had no replies saved these. Ann, Bo, Cy and Di work K7A to K7D. Message 1
// has been delivered from K7A to K7C, and Cy then logged 2 for K7A.
const first_file: [u8] = embed "../test/no_replies/state.0"
const second_file: [u8] = embed "../test/no_replies/state.1"
const end_file: [u8] = embed "../test/no_replies/state.end"

test "a message that was saved before there were replies isn't one, and can get one"
    with scenarios {
  files = [
    ("data/state.0", first_file),
    ("data/state.1", second_file),
    ("data/state.end", end_file),
  ]
  main.play(files: files, () => {
    // A test's server can't check a password that was saved outside it.
    since = checkpoint()
    anonymous().send(Server.reset.send_link("cy@example.com"))
    anonymous().send(Server.reset.set_password(mailed_code("cy", since), "a-password"))
    cy = signed_in("cy")
    net_id = cy.send(Server.nets.list())[0].id
    for number in [1, 2] {
      saved = cy.send(Server.message_detail.one(net_id, number))
      expect saved.original is none and saved.replies.is_empty()
    }

    drill = Drill { net: net_id, controller: cy, ann: cy, bo: cy }
    expect drill.reply(cy, to: 1) == 3
    expect cy.send(Server.message_detail.one(net_id, 3)).original?.text == question_text
  })
}
