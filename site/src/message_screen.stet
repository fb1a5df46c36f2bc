// One message: what it says, where it has been, and where it goes next.
import ../../src/messages
import ./message_parts { Addresses, UrgencyBadge }
import ./net_layout { NetLayout }

view MessageScreen(net_id: Text, number: Int) at "/nets/{net_id}/messages/{number}" in NetLayout {
  live detail = await Server.messages.one(net_id, number)
  live message = @detail.message

  <title>"Message {number}"</title>
  <header class="row">
    <hgroup class="subject">
      <h2>"Message {number}" <UrgencyBadge urgency={@message.urgency}/></h2>
      <p><Addresses message={@message}/></p>
    </hgroup>
  </header>
  <Wording text={@detail.text}/>
}

view Wording(text: Text?) {
  <section class="card stack">
    <h2>"Text"</h2>
    match text {
      none => <p class="muted">"You can read this once it has reached your station by radio."</p>
      some(words) if words.is_blank() => <p class="muted">"It was logged without its text."</p>
      some(words) => <p class="wording">{words}</p>
    }
  </section>
}
