// The panels that say which message goes next, and through which station, and what's under way.
import ../../src/access { Standing }
import ../../src/board { Board, Side }
import ./aim { aiming }
import ./hop_buttons { HopButtons, SideButtons }
import ./hop_lines { CallAlerts, LeadHop, SideHop }
import ./hops
import ./panel { Panel }
import ./script

pub view Prompt(net_id: Str, board: Board, standing: Standing, is_open: Bool, aims: aiming) {
  live longest_side = board.sides.max_by(side => side.name.char_count())?.name

  // A controller may have other calls' buttons below the prompt, or her own station's boxes.
  live is_steady =
    standing.may_direct and (@longest_side is not none or standing.own_station is not none)

  <Panel
    steady_for={if @is_steady { script.longest(@longest_side) } else { none }}
    is_side={false}
    is_under_way={board.under_way is not none}
    aria-label="Next to pass"
  >
    <MainFrequency net_id={net_id} board={board} standing={standing} is_open={is_open} aims={aims}/>
  </Panel>
  if is_open and not board.sides.is_empty() {
    <div class="side-panels" class.directing={standing.may_direct}>
      // These go by their positions, as her aims do.
      for at, side in board.sides key at {
        <Panel
          steady_for={if standing.may_direct { script.longest(side.name) } else { none }}
          is_side={true}
          is_under_way={side.under_way is not none}
          aria-label="On {side.name}"
        >
          <SideFrequency net_id={net_id} side={side} standing={standing} aims={aims}/>
        </Panel>
      }
    </div>
  }
}

view MainFrequency(net_id: Str, board: Board, standing: Standing, is_open: Bool, aims: aiming) {
  <div class="stack" aria-live="polite">
    if not is_open {
      <h2>"Net closed"</h2>
      <p class="idle">
        "{board.delivered_count} delivered, and {board.queue.size + board.stranded.size} undelivered."
      </p>
    } else if board.under_way is some(hop) {
      <LeadHop net_id={net_id} hop={hops.called(hop)} own_station={standing.own_station}/>
    } else if board.next is some(next) {
      <LeadHop net_id={net_id} hop={hops.prompted(next)} own_station={standing.own_station}/>
    } else if board.queue.first() is some(first) and first.waits_for is some(busy) {
      <h2>"Nothing to call yet"</h2>
      <p class="idle">"Message {first.message.number} is first, and waits for {busy.call_sign}."</p>
    } else if board.stranded.is_empty() {
      <h2>"Nothing to pass"</h2>
      <p class="idle">"No message is waiting."</p>
    } else {
      <h2>"Nothing to pass"</h2>
      <p class="idle">"No waiting message has a route. Ask the stations who else they can hear."</p>
    }
  </div>
  if standing.may_direct { <HopButtons board={board} aims={aims}/> }

  // These follow the buttons, so that those don't move as the controller reaches for one.
  if board.under_way is some(hop) { <CallAlerts net_id={net_id} hop={hops.called(hop)}/> }
}

view SideFrequency(net_id: Str, side: Side, standing: Standing, aims: aiming) {
  <div class="stack" aria-live="polite">
    if side.under_way is some(hop) {
      <SideHop
        net_id={net_id}
        side={side.name}
        hop={hops.called(hop)}
        own_station={standing.own_station}
      />
    } else {
      <header class="row"><h2>{side.name}</h2><span class="end">"Free"</span></header>
    }
  </div>
  if standing.may_direct { <SideButtons side={side} aims={aims}/> }
}
