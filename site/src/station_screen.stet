// One station, with the controls for whoever may work it.
import ../../src/board
import ../../src/nets
import ../../src/stations { ListedStation }
import ./hearing_ticks { HearingTicks }
import ./holdings { Holdings }
import ./net_layout { NetLayout }
import ./net_map { NetMap }
import ./station_forms { EditStationDialog, LinkDialog, OnAirButton }

view StationScreen(net_id: Text, id: Int) at "/nets/{net_id}/stations/{id}" in NetLayout {
  live roster = await Server.stations.roster(net_id)
  live standing = await Server.nets.my_standing(net_id)
  live board = await Server.board.of(net_id)
  live held = holdings.held_by(@board, id)

  if @roster.get(id) is some(station) {
    <title>{station.details.call_sign}</title>
    <header class="row">
      <StationHeading station={station}/>
      if @standing.may_work.has(id) {
        <StationButtons
          net_id={net_id}
          station={station}
          held_count={@held.size}
          may_link={@standing.may_direct}
        />
      }
    </header>
    <div class="halves">
      <section class="card stack">
        <HearingTicks
          net_id={net_id}
          listener={station}
          roster={@roster}
          may_tick={@standing.may_work.has(id)}
        />
        <Holdings net_id={net_id} held={@held}/>
      </section>
      <NetMap
        net_id={net_id}
        roster={@roster}
        undelivered={holdings.undelivered(@board)}
        featured={id}
      />
    </div>
  } else {
    <p class="empty">"This net has no such station."</p>
  }
}

pub view StationHeading(station: ListedStation) {
  live facts = [copy station.details.location, station.operator else "By voice"]

  <hgroup class="subject station">
    <h2>
      <span class="call">{station.details.call_sign}</span>
      if not station.is_on_air { <span class="badge warning">"Signed off"</span> }
    </h2>
    <p>{@facts.filter(fact => not fact.is_blank()).join(" · ")}</p>
  </hgroup>
}

view StationButtons(net_id: Str, station: ListedStation, held_count: Int, may_link: Bool) {
  var is_editing = false
  var is_linking = false

  <div class="row end">
    <button class="ghost" on.click={@is_editing = true}>"Edit"</button>
    if may_link {
      <button class="ghost" on.click={@is_linking = true}>"Link an account"</button>
    }
    <OnAirButton net_id={net_id} station={station} held_count={held_count}/>
  </div>
  if @is_editing {
    <EditStationDialog
      key={station.id}
      net_id={net_id}
      station={station}
      on.close={@is_editing = false}
    />
  }
  if @is_linking {
    <LinkDialog key={station.id} net_id={net_id} station={station} on.close={@is_linking = false}/>
  }
}
