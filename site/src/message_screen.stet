// One message: what it says, where it has been, and where it goes next.
import locale
import ../../src/listing { Stop }
import ../../src/message_detail { MessageDetail }
import ../../src/nets
import ../../src/stations
import ./message_buttons { CorrectionButtons, RelayButtons }
import ./message_parts { Addresses, ChannelLine, RouteLine, UrgencyBadge }
import ./net_layout { NetLayout }
import ./net_map { NetMap }

view MessageScreen(net_id: Text, number: Int) at "/nets/{net_id}/messages/{number}" in NetLayout {
  live detail = await Server.message_detail.one(net_id, number)
  live roster = await Server.stations.roster(net_id)
  live standing = await Server.nets.my_standing(net_id)
  live route: List<Stop> = if @detail.progress is :routed(stops) { stops } else { [] }
  live under_way: List<(Stop, Stop)> = if @detail.progress is :under_way(receiver) {
    [(@detail.message.holder, receiver)]
  } else {
    []
  }

  <title>"Message {number}"</title>
  <header class="row">
    <hgroup class="subject">
      <h2>"Message {number}" <UrgencyBadge urgency={@detail.message.urgency}/></h2>
      <p><Addresses message={@detail.message}/></p>
    </hgroup>
    <CorrectionButtons detail={@detail} may_direct={@standing.may_direct}/>
  </header>
  <div class="halves">
    <div class="column">
      <Whereabouts net_id={net_id} detail={@detail} may_direct={@standing.may_direct}/>
      <Wording text={@detail.text}/>
      <Trail detail={@detail}/>
    </div>
    <NetMap net_id={net_id} roster={@roster} route={@route} under_way={@under_way}/>
  </div>
}

view Whereabouts(net_id: Str, detail: MessageDetail, may_direct: Bool) {
  live holder = detail.message.holder.call_sign

  <section class="card stack whereabouts">
    match detail.progress {
      :under_way(receiver) => {
        <h2>"Under way from {@holder} to {receiver.call_sign}"</h2>
        if detail.channel is some(channel) { <ChannelLine channel={channel}/> }
        <p>
          "{@holder} holds it until a controller records the handoff, on "
          <a href="/nets/{net_id}">"the board"</a>
          "."
        </p>
      }
      :routed(route) => {
        <h2>"Waiting at {@holder}"</h2>
        <p>"{(route.size - 1).with_noun("hop", "hops")} to go: " <RouteLine route={route}/></p>
        if detail.channel is some(channel) { <ChannelLine channel={channel}/> }
        if detail.waits_for is some(busy) {
          <p class="waits">"Waiting for {busy.call_sign}, which is busy."</p>
        }
        if detail.outranked_by is some(other) {
          <p class="muted">
            <a href="/nets/{net_id}/messages/{other}">"Message {other}"</a>
            " is more urgent, so it goes first."
          </p>
        } else if may_direct {
          <RelayButtons detail={detail}/>
        }
      }
      :stranded(reason) => {
        <h2>"No route from {@holder}"</h2>
        <p>{reason}</p>
      }
      :delivered => <h2 class="success">"Delivered to {@holder}"</h2>
      :withdrawn => <h2>"Withdrawn at {@holder}"</h2>
    }
  </section>
}

view Wording(text: Text?) {
  <section class="card stack">
    <h2>"Text"</h2>
    match text {
      none => <p class="muted">"You can read this once it has reached your station by radio."</p>
      some(words) if words.is_blank() => <p class="muted">"It was logged without its text."</p>
      some(words) => <p class="wording">{words}</p>
    }
  </section>
}

view Trail(detail: MessageDetail) {
  <section class="card stack">
    <h2>"Where it has been"</h2>
    <ol class="trail">
      <li>
        <time>{locale.moment_time(detail.message.logged_at)}</time>
        <span>"Logged at " <span class="call">{detail.message.origin.call_sign}</span></span>
      </li>
      for position, step in detail.trail key position {
        <li>
          <time>{locale.moment_time(step.at)}</time>
          <span>
            <span class="call">{step.sender.call_sign}</span>
            " passed it to "
            <span class="call">{step.receiver.call_sign}</span>
          </span>
        </li>
      }
    </ol>
  </section>
}
