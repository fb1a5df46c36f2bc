// The screen that everyone keeps open during a net.
import ../../src/nets
import ../../src/stations { ListedStation }
import ./hearing_ticks { HearingTicks }
import ./net_layout { NetLayout }
import ./net_map { NetMap }
import ./station_forms { CheckInForm, OnAirButton }
import ./station_screen { StationHeading }

view BoardScreen(net_id: Text) at "/nets/{net_id}" in NetLayout {
  live roster = await Server.stations.roster(net_id)
  live standing = await Server.nets.my_standing(net_id)
  live own_station = @roster.first_where(station => some(station.id) == @standing.own_station)

  if @own_station is some(station) and @standing.may_work.has(station.id) {
    <OwnStation net_id={net_id} station={station} roster={@roster}/>
  } else if @standing.may_check_in {
    <section class="card stack">
      <h2>"Check in your station"</h2>
      <CheckInForm net_id={net_id}/>
    </section>
  }
  <NetMap net_id={net_id} roster={@roster}/>
}

view OwnStation(net_id: Str, station: ListedStation, roster: [ListedStation]) {
  <section class="card stack" aria-label="Your station">
    <header class="row">
      <StationHeading station={station}/>
      <div class="row end"><OnAirButton net_id={net_id} station={station}/></div>
    </header>
    <HearingTicks net_id={net_id} listener={station} roster={roster} may_tick={true}/>
  </section>
}
