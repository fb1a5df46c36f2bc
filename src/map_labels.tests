// The map shows every call sign whole.
import test_tabs { BrowserTab, css }
import server/scenarios
import ./main { play }
import ./messages
import ./testing/accounts { signed_in }
import ./testing/requests { add_by_voice, new_message, open_net }
import ./testing/screens { phone, small_phone }

with scenarios, test_tabs

// Opens the board of a net with these stations, and one message.
fn open_board(call_signs: [Text]) -> BrowserTab {
  controller = signed_in("admin")
  net = open_net(controller)
  for call_sign in call_signs { add_by_voice(controller, net, call_sign) }
  _ = controller.send(Server.messages.log(net, new_message(0, 1)))
  controller.open_tab("/nets/{net}")
}

// The call signs that reach past the map's edge.
fn cut_off(tab: BrowserTab) -> List<Text> {
  (map, call_signs) = (tab.bounding_box(css(".map")), tab.texts(css(".map .call")))
  var found = List<Text>()
  for at, label in tab.bounding_boxes(css(".map .call")) {
    is_inside = map.x <= label.x
      and label.x + label.width <= map.x + map.width
      and map.y <= label.y
      and label.y + label.height <= map.y + map.height
    if not is_inside { found.push(call_signs[at]) }
  }

  found
}

test "a phone's map shows long call signs whole, on the board and on a message's screen" {
  set_time_limit(2m)
  play(() => {
    call_signs: List<Text> = each(
      ["EOC", "HOSPITAL-N1", "K7C", "VE3/K7ABC/P"],
      ["K7A", "K7B", "WWWWWWWWWWW1", "K7D", "K7E", "K7F", "VE7/KD7QRS/P", "K7H"],
    )

    (tab, (width, height)) = (open_board(call_signs), each(phone, small_phone))
    tab.resize(width, height)
    expect tab.texts(css(".map .call")) == call_signs and cut_off(tab) == []
    tab.visit("{tab.address()}/messages/1")
    expect tab.texts(css(".map .call")) == call_signs and cut_off(tab) == []
  })
}

// A ring of over 14 turns its labels outward, and one of over 29 grows. A phone's letters are
// larger up to 544 pixels, and the board has two columns from 945.
test "no call sign is cut off, whatever its length, the net's size and the screen's width" {
  set_time_limit(10m)
  play(() => {
    (size, length) = (each(2, 3, 4, 14, 15, 16, 40, 100), each(9, 10, 12))
    tab = open_board(List.filled_by(size, id => "{"W".repeat(length - 2)}{id.zero_pad(2)}"))
    for width in [360, 544, 545, 945, 1366] {
      tab.resize(width, 800)
      expect cut_off(tab) == []
    }
  })
}
