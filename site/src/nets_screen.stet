// The first screen lists the nets, and lets a controller open one.
import editing { Draft }
import icons { Icon }
import locale
import router
import ../../src/account
import ../../src/net { NetDetails }
import ../../src/nets { NetSummary }
import ../../src/practice
import ./form_dialog { FormDialog }
import ./layout { Shell }
import ./net_fields { NetFields }
import ./net_layout { NetStatus }

view NetsScreen() at "/" in Shell {
  live all_nets = await Server.nets.list()
  live is_controller = await Server.account.is_controller()
  var is_opening = false

  <title>"Nets"</title>
  <main class="flow">
    <header>
      <h1>"Nets"</h1>
      if @is_controller {
        <button
          class="ghost"
          on.click={
            id = await Server.practice.open()
            router.push("/nets/{id}")
          }
        >
          "Try a practice net"
        </button>
        <button class="primary" on.click={@is_opening = true}>
          <Icon name={icons.plus}/>
          "Open a net"
        </button>
      }
    </header>
    if not @all_nets.any(net => net.is_open) {
      <p class="empty">
        "No net is on the air. It will show here as soon as a controller opens one."
      </p>
    }
    <ul class="nets">
      for net in @all_nets.sorted_by(net => not net.is_open) { <NetCard net={net}/> }
    </ul>
    if @is_opening { <OpenNetDialog on.close={@is_opening = false}/> }
  </main>
}

view NetCard(net: NetSummary) {
  live stations = net.station_count.with_noun("station", "stations")
  live messages = net.message_count.with_noun("message", "messages")

  <li class="card">
    <h2><a href="/nets/{net.id}">{net.details.name}</a></h2>
    <p class="row">
      <span class="frequency">{net.details.frequency}</span>
      <span class="end"><NetStatus net={net}/></span>
    </p>
    <p class="row muted">
      <span>"{@stations}, {@messages}"</span>
      <span class="end">{locale.date_time(net.opened_at)}</span>
    </p>
  </li>
}

view OpenNetDialog(on.close) {
  var draft = Draft<NetDetails>.blank()

  <FormDialog label="Open a net" form_id="open-net" on.close={on.close()}>
    <h2>"Open a net"</h2>
    <form
      id="open-net"
      edits={edit @draft}
      key="new"
      on.submit={
        id = await Server.nets.open(form)
        router.push("/nets/{id}")
      }
    >
      <NetFields draft={edit @draft}/>
      <footer>
        <button type="button" on.click={on.close()}>"Cancel"</button>
        <button class="primary">"Open the net"</button>
      </footer>
    </form>
  </FormDialog>
}
