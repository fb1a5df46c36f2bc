// The example in README.md, step by step.
import test_tabs { css, open_tab }
import server/scenarios
import ./main { play }
import ./testing/accounts { sign_in_by_form }

test "a newcomer passes a message as README.md says" with scenarios, test_tabs {
  play(() => {
    tab = open_tab("/")
    sign_in_by_form(tab, "admin", "a-password")
    tab.click("Open a net")
    tab.type("Name", "Storm drill")
    for label in ["Open the net", "Stations"] { tab.click(label) }
    for call_sign in ["K7A", "K7B", "K7C"] {
      tab.type(css("#call-sign"), call_sign)
      tab.click("Check in by voice")
    }

    for label in ["K7B", "Hears K7A", "Stations", "K7C", "Hears K7B", "Log a message"] {
      tab.click(label)
    }

    tab.type("Sender", "K7A")
    tab.type("Addressee", "K7C")
    for label in ["Log it", "Board"] { tab.click(label) }
    expect tab.texts(css(".script, .caution")) == [
      "“K7A, pass your routine number 1 to K7B, for relay to K7C.”",
      "K7A can't hear K7B, so won't hear the acknowledgement.",
    ]

    for label in ["Call", "Record handoff"] { tab.click(label) }
    expect tab.texts(css(".script")) == ["“K7B, pass your routine number 1 to K7C.”"]
    for label in ["Call", "Record handoff"] { tab.click(label) }
    expect tab.texts(css(".delivered h2, .delivered a")) == ["Delivered 1", "#1"]
  })
}
