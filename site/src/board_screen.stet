// The screen that everyone keeps open during a net.
import ../../src/access { Standing }
import ../../src/board { Board }
import ../../src/nets
import ../../src/stations { ListedStation }
import ./aim { Setup, aiming }
import ./board_lists { BoardLists }
import ./hearing_ticks { HearingTicks }
import ./holdings { Holdings }
import ./hops
import ./net_layout { NetLayout }
import ./net_map { NetMap }
import ./own_hop { OwnHop }
import ./prompt { Prompt }
import ./route_warning { RouteWarning }
import ./station_forms { CheckInForm, OnAirButton }
import ./station_screen { StationHeading }
import ./steady { SteadyTarget }

view BoardScreen(net_id: Text) at "/nets/{net_id}" in NetLayout {
  live roster = await Server.stations.roster(net_id)
  live standing = await Server.nets.my_standing(net_id)
  live board = await Server.board.of(net_id)
  live heading = await Server.nets.one(net_id)
  live is_open = @heading.summary.is_open
  live undelivered = holdings.undelivered(@board)
  live setup = Setup {
    net: @heading.summary.details,
    stations: @roster.map(station => copy station.details),
    own_station: @standing.own_station,
  }

  live aims = aiming(net_id, @board, @setup)

  <div class="halves board" class.directing={@standing.may_direct}>
    if @is_open {
      <RouteWarning net_id={net_id} board={@board} standing={@standing}/>
      if @standing.own_station is some(id) { <OwnHop board={@board} station_id={id}/> }
    }
    <div class="column">
      <SteadyTarget is_steady={@standing.may_direct} class="panels">
        <Prompt
          net_id={net_id}
          board={@board}
          standing={@standing}
          is_open={@is_open}
          aims={@aims}
        />
      </SteadyTarget>
      if @standing.may_direct and @roster.size < 2 {
        <p class="alert voice-hint">
          <span>
            "Operators check in here from their own devices. If one only has a radio, "
            <a href="/nets/{net_id}/stations">"check them in by voice"</a>
            "."
          </span>
        </p>
      }
      <BoardLists net_id={net_id} board={@board} is_open={@is_open}/>
    </div>
    <div class="column">
      <OwnStation net_id={net_id} roster={@roster} standing={@standing} board={@board}/>
      <NetMap
        net_id={net_id}
        roster={@roster}
        undelivered={@undelivered}
        route={if @is_open { @board.next?.route else [] } else { [] }}
        under_way={hops.under_way(@board).map(it => (it.sender(), copy it.receiver))}
      />
    </div>
  </div>
}

view OwnStation(net_id: Str, roster: [ListedStation], standing: Standing, board: Board) {
  live own = roster.first_where(station => some(station.id) == standing.own_station)

  if @own is some(station) and standing.may_work.has(station.id) {
    held = holdings.held_by(board, station.id)
    <section class="card stack own" aria-label="Your station">
      <header class="row">
        <StationHeading station={station}/>
        <div class="row end">
          <a class="button ghost" href="/nets/{net_id}/stations/{station.id}">"Details"</a>
          <OnAirButton net_id={net_id} station={station} held_count={held.size}/>
        </div>
      </header>
      <HearingTicks net_id={net_id} listener={station} roster={roster} may_tick={true}/>
      <Holdings net_id={net_id} held={held}/>
    </section>
  } else if standing.may_check_in {
    <section class="card stack checking-in">
      <h2>"Check in your station"</h2>
      <CheckInForm net_id={net_id}/>
    </section>
  }
}
