// One message: what it says, where it has been, and where it goes next.
import icons { Icon }
import locale
import ../../src/listing { ListedMessage, MessageSummary, Progress, Stop }
import ../../src/message_detail { MessageDetail }
import ../../src/nets
import ../../src/stations
import ./message_buttons { CorrectionButtons, RelayButtons }
import ./message_form { ReplyDialog }
import ./message_parts { Addresses, ChannelLine, RouteLine, UrgencyBadge }
import ./net_layout { NetLayout }
import ./net_map { NetMap }

view MessageScreen(net_id: Text, number: Int) at "/nets/{net_id}/messages/{number}" in NetLayout {
  live detail = await Server.message_detail.one(net_id, number)
  live roster = await Server.stations.roster(net_id)
  live standing = await Server.nets.my_standing(net_id)
  live route: List<Stop> = if @detail.progress is :routed(stops) { stops } else { [] }
  live under_way: List<(Stop, Stop)> = if @detail.progress is :under_way(receiver) {
    [(@detail.message.holder, receiver)]
  } else {
    []
  }

  live may_reply =
    @detail.progress is :delivered and @standing.may_work.has(@detail.message.destination.id)
  var is_replying = false

  <title>"Message {number}"</title>
  <header class="row">
    <hgroup class="subject">
      <h2>"Message {number}" <UrgencyBadge urgency={@detail.message.urgency}/></h2>
      <p><Addresses message={@detail.message}/></p>
    </hgroup>
    <CorrectionButtons detail={@detail} may_direct={@standing.may_direct}/>
    if @may_reply {
      <button class="primary" on.click={@is_replying = true}>
        <Icon name={icons.reply}/>"Reply"
      </button>
    }
  </header>

  // This stays open if the delivery is taken back, so that what was typed isn't lost.
  if @is_replying {
    <ReplyDialog net_id={net_id} original={@detail.message} on.close={@is_replying = false}/>
  }
  <div class="halves">
    <div class="column">
      <Whereabouts net_id={net_id} detail={@detail} may_direct={@standing.may_direct}/>
      if @detail.original is some(original) {
        <section class="card stack original">
          <h2>
            "In reply to "
            <a href="/nets/{net_id}/messages/{original.number}">"message {original.number}"</a>
          </h2>
          <Wording
            text={original.text}
            if_hidden="Only controllers and the stations that it has reached can read that message."
          />
        </section>
      }
      <section class="card stack">
        <h2>"Text"</h2>
        <Wording
          text={@detail.text}
          if_hidden="You can read this once it has reached your station by radio."
        />
      </section>
      if not @detail.replies.is_empty() { <Replies net_id={net_id} replies={@detail.replies}/> }
      <Trail detail={@detail}/>
    </div>
    <NetMap net_id={net_id} roster={@roster} route={@route} under_way={@under_way}/>
  </div>
}

fn where_now(message: ListedMessage, progress: Progress) -> Text {
  holder = message.holder.call_sign
  match progress {
    :under_way(receiver) => "Under way from {holder} to {receiver.call_sign}"
    :routed(_) => "Waiting at {holder}"
    :stranded(_) => "No route from {holder}"
    :delivered => "Delivered to {holder}"
    :withdrawn => "Withdrawn at {holder}"
  }
}

view Whereabouts(net_id: Str, detail: MessageDetail, may_direct: Bool) {
  live holder = detail.message.holder.call_sign

  <section class="card stack whereabouts">
    <h2 class.success={detail.progress is :delivered}>
      {where_now(detail.message, detail.progress)}
    </h2>
    match detail.progress {
      :under_way(_) => {
        if detail.channel is some(channel) { <ChannelLine channel={channel}/> }
        <p>
          "{@holder} holds it until a controller records the handoff, on "
          <a href="/nets/{net_id}">"the board"</a>
          "."
        </p>
      }
      :routed(route) => {
        <p>"{(route.size - 1).with_noun("hop", "hops")} to go: " <RouteLine route={route}/></p>
        if detail.channel is some(channel) { <ChannelLine channel={channel}/> }
        if detail.waits_for is some(busy) {
          <p class="waits">"Waiting for {busy.call_sign}, which is busy."</p>
        }
        if detail.outranked_by is some(other) {
          <p class="muted">
            <a href="/nets/{net_id}/messages/{other}">"Message {other}"</a>
            " is more urgent, so it goes first."
          </p>
        } else if may_direct {
          <RelayButtons detail={detail}/>
        }
      }
      :stranded(reason) => <p>{reason}</p>
      :delivered | :withdrawn => {}
    }
  </section>
}

view Wording(text: Text?, if_hidden: Str) {
  match text {
    none => <p class="muted">{if_hidden}</p>
    some(words) if words.is_blank() => <p class="muted">"It was logged without its text."</p>
    some(words) => <p class="wording">{words}</p>
  }
}

view Replies(net_id: Str, replies: [MessageSummary]) {
  <section class="card stack">
    <h2>"Replies"</h2>
    <ol class="replies">
      for reply in replies key reply.message.number {
        message = reply.message
        <li class="row">
          <a href="/nets/{net_id}/messages/{message.number}">"Message {message.number}"</a>
          <UrgencyBadge urgency={message.urgency}/>
          <span class="end">{where_now(message, reply.progress)}</span>
        </li>
      }
    </ol>
  </section>
}

view Trail(detail: MessageDetail) {
  <section class="card stack">
    <h2>"Where it has been"</h2>
    <ol class="trail">
      <li>
        <time>{locale.moment_time(detail.message.logged_at)}</time>
        <span>"Logged at " <span class="call">{detail.message.origin.call_sign}</span></span>
      </li>
      for position, step in detail.trail key position {
        <li>
          <time>{locale.moment_time(step.at)}</time>
          <span>
            <span class="call">{step.sender.call_sign}</span>
            " passed it to "
            <span class="call">{step.receiver.call_sign}</span>
          </span>
        </li>
      }
    </ol>
  </section>
}
