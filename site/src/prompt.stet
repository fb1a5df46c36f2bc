// The panels that say which message goes next, and through which station, and what's under way.
import icons { Icon }
import ../../src/access { Standing }
import ../../src/board { Board, Side }
import ../../src/listing { ListedMessage }
import ./aim { aiming }
import ./hop_buttons { HopButtons, SideButtons }
import ./hops { ShownHop }
import ./message_parts { ChannelLine, RouteLine, UrgencyBadge }
import ./script

pub view Prompt(net_id: Str, board: Board, standing: Standing, is_open: Bool, aims: aiming) {
  live longest_side = board.sides.max_by(side => side.name.char_count())?.name

  // A controller may have other calls' buttons below the prompt, or her own station's boxes.
  live is_steady =
    standing.may_direct and (@longest_side is not none or standing.own_station is not none)

  <Panel
    room={if @is_steady { script.longest(@longest_side) } else { none }}
    class="lead"
    class.under-way={board.under_way is not none}
    aria-label="Next to pass"
  >
    <MainFrequency net_id={net_id} board={board} standing={standing} is_open={is_open} aims={aims}/>
  </Panel>
  if is_open and not board.sides.is_empty() {
    <div class="side-panels" class.directing={standing.may_direct}>
      // These go by their positions, as her aims do.
      for at, side in board.sides key at {
        <Panel
          room={if standing.may_direct { script.longest(side.name) } else { none }}
          class="side"
          class.under-way={side.under_way is not none}
          aria-label="On {side.name}"
        >
          <SideFrequency net_id={net_id} side={side} own_station={standing.own_station}/>
          if standing.may_direct {
            <SideButtons side={side} aims={aims}/>
          }
        </Panel>
      }
    </div>
  }
}

// Given `room`, a panel is sized by that and not by what's in it. So no button in it or below it
// moves, whatever it comes to show.
view Panel(room: Text?, children: view(), ...section) {
  <section class="prompt dark" class.steady={room is not none} ...>
    if room is some(longest) { <div class="room" data-words={longest}></div> }
    <div class="body">children()</div>
  </section>
}

view MainFrequency(net_id: Str, board: Board, standing: Standing, is_open: Bool, aims: aiming) {
  <div class="stack" aria-live="polite">
    if not is_open {
      <h2>"Net closed"</h2>
      <p class="idle">
        "{board.delivered_count} delivered, and {board.queue.size + board.stranded.size} undelivered."
      </p>
    } else if board.under_way is some(hop) {
      <LeadHop net_id={net_id} hop={hops.called(hop)} own_station={standing.own_station}/>
    } else if board.next is some(next) {
      <LeadHop net_id={net_id} hop={hops.prompted(next)} own_station={standing.own_station}/>
    } else if board.queue.first() is some(first) and first.waits_for is some(busy) {
      <h2>"Nothing to call yet"</h2>
      <p class="idle">"Message {first.message.number} is first, and waits for {busy.call_sign}."</p>
    } else if board.stranded.is_empty() {
      <h2>"Nothing to pass"</h2>
      <p class="idle">"No message is waiting."</p>
    } else {
      <h2>"Nothing to pass"</h2>
      <p class="idle">"No waiting message has a route. Ask the stations who else they can hear."</p>
    }
  </div>
  if standing.may_direct {
    <HopButtons board={board} aims={aims}/>
  }

  // Whatever can come or go during a call follows its buttons, so that they don't move as the
  // controller reaches for one.
  if board.under_way is some(hop) and hop.is_one_way {
    <OneWayCaution hop={hops.called(hop)} role="alert"/>
  }
  if board.under_way?.outranked_by is some(other) {
    <Outranked net_id={net_id} other={other} role="alert">
      ", and is waiting at {other.holder.call_sign}."
    </Outranked>
  }
}

view SideFrequency(net_id: Str, side: Side, own_station: Int?) {
  <div class="stack" aria-live="polite">
    if side.under_way is some(under_way) {
      hop = hops.called(under_way)
      <Script net_id={net_id} title={side.name} hop={hop}/>
      <Cue hop={hop} own_station={own_station}/>
      if under_way.outranked_by is some(other) {
        <Outranked net_id={net_id} other={other}>"."</Outranked>
      }
      if hop.is_one_way { <OneWayCaution hop={hop}/> }
    } else {
      <header class="row"><h2>{side.name}</h2><span class="end">"Free"</span></header>
    }
  </div>
}

view Outranked(net_id: Str, other: ListedMessage, children: view(), ...p) {
  <p class="outranked urgency-{other.urgency.name}" ...>
    <a href="/nets/{net_id}/messages/{other.number}">
      "{other.urgency.label} message {other.number}"
    </a>
    " is more urgent"
    children()
  </p>
}

view LeadHop(net_id: Str, hop: ShownHop, own_station: Int?) {
  is_called = hop.stage is :called

  <Script net_id={net_id} title={if is_called { "Under way" } else { "Next to pass" }} hop={hop}/>
  <ChannelLine channel={hop.channel}/>
  <p class="remaining">
    match hop.stage {
      _ if hop.delivers() => "This hop delivers it."
      :prompted(route) => { "{route.size - 1} hops to go: " <RouteLine route={route}/> }
      :called => "It will be routed afresh from {hop.receiver.call_sign}."
    }
  </p>

  // Once it's called, this follows the call's buttons instead.
  if hop.is_one_way and not is_called { <OneWayCaution hop={hop}/> }
  <Cue hop={hop} own_station={own_station}/>
}

// The hop, and the words for the controller to read out.
view Script(net_id: Str, title: Str, hop: ShownHop) {
  (message, sender, receiver) = (hop.message, hop.sender(), hop.receiver)

  <header class="row">
    <h2>{title}</h2>
    <a class="end" href="/nets/{net_id}/messages/{message.number}">"Message {message.number}"</a>
    <UrgencyBadge urgency={message.urgency}/>
  </header>
  <p class="hop" style.--letters={sender.call_sign.size + receiver.call_sign.size}>
    <span class="call">{sender.call_sign}</span>
    <Icon name={icons.move_right}/>
    <span class="sr-only">" to "</span>
    <span class="call">{receiver.call_sign}</span>
  </p>
  <p class="script">{script.read_out(hop)}</p>
}

view Cue(hop: ShownHop, own_station: Int?) {
  if hop.part_of(own_station) is some(part) {
    <p class="yours">{script.cue(part, hop.stage, hop.channel)}</p>
  }
}

view OneWayCaution(hop: ShownHop, ...p) {
  <p class="caution" ...>
    <Icon name={icons.ear_off}/>
    "{hop.sender().call_sign} can't hear {hop.receiver.call_sign}, so won't hear the acknowledgement."
  </p>
}
