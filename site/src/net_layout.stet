// The heading and the tabs that go around a net's screens.
import icons { Icon }
import router
import ../../src/nets { NetSummary }
import ../../src/stations
import ./layout { Shell }
import ./message_form { LogMessageDialog }
import ./net_menu { NetMenu }

pub view NetLayout(net_id: Text, children: view()) at "/nets/{net_id}" in Shell {
  live heading = await Server.nets.one(net_id)
  live net = @heading.summary
  live roster = await Server.stations.roster(net_id)
  live standing = await Server.nets.my_standing(net_id)
  live section = router.segments().get(2) else ""
  var is_logging = false

  <title>{@net.details.name}</title>
  <main class="net">
    <header>
      <h1>{@net.details.name}</h1>
      <span class="frequency">{@net.details.frequency}</span>
      <NetStatus net={@net}/>
      if not @net.details.side_frequencies.is_empty() {
        <p class="sides">
          <span class="muted">"Side frequencies"</span>
          for side in @net.details.side_frequencies { <span class="frequency">{side}</span> }
        </p>
      }
      <div class="row end">
        if not @standing.may_work.is_empty() {
          <button on.click={@is_logging = true}>
            <Icon name={icons.plus}/>"Log a message"
          </button>
        }
        if @standing.may_direct { <NetMenu net={@net} tally={@heading.tally}/> }
        if @standing.may_reopen {
          <button on.click={await Server.nets.reopen(net_id)}>"Reopen the net"</button>
        }
      </div>
    </header>
    <nav aria-label="This net">
      <Tab href="/nets/{net_id}" is_current={@section == ""}>"Board"</Tab>
      <Tab href="/nets/{net_id}/messages" is_current={@section == "messages"}>"Messages"</Tab>
      <Tab href="/nets/{net_id}/stations" is_current={@section == "stations"}>"Stations"</Tab>
      <Tab href="/nets/{net_id}/log" is_current={@section == "log"}>"Log"</Tab>
    </nav>
    children()
    if @is_logging {
      <LogMessageDialog
        net_id={net_id}
        roster={@roster}
        standing={@standing}
        on.close={@is_logging = false}
      />
    }
  </main>
}

view Tab(is_current: Bool, children: view(), ...a) {
  <a aria-current={if is_current { "page" }} ...>
    children()
  </a>
}

pub view NetStatus(net: NetSummary) {
  <span class="status" class.success={net.is_open}>
    if net.is_open { "Open" } else { "Closed" }
  </span>
}
