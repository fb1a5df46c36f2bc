// The heading and the tabs that go around a net's screens.
import router
import ../../src/nets { NetSummary }
import ./layout { Shell }

pub view NetLayout(net_id: Text, children: view()) at "/nets/{net_id}" in Shell {
  live net = await Server.nets.one(net_id)
  live section = router.segments().get(2) else ""

  <title>{@net.details.name}</title>
  <main class="net">
    <header>
      <h1>{@net.details.name}</h1>
      <span class="frequency">{@net.details.frequency}</span>
      <NetStatus net={@net}/>
    </header>
    <nav aria-label="This net">
      <a href="/nets/{net_id}" aria-current={if @section == "" { "page" }}>
        "Board"
      </a>
      <a href="/nets/{net_id}/stations" aria-current={if @section == "stations" { "page" }}>
        "Stations"
      </a>
    </nav>
    children()
  </main>
}

pub view NetStatus(net: NetSummary) {
  <span class="status" class.success={net.is_open}>
    if net.is_open { "Open" } else { "Closed" }
  </span>
}
