// A controller's menu for a whole net.
import calls { Seen }
import editing { Draft }
import icons { Icon }
import widgets/dialog
import widgets/menus
import ../../src/nets { NetSummary, Tally }
import ./form_dialog { FormDialog }
import ./net_fields { NetFields }

pub view NetMenu(net: NetSummary, tally: Tally) {
  var is_editing = false

  <menus.Menu aria-label="Manage the net" class="ghost icon">
    view label() { <Icon name={icons.ellipsis}/> }
    <menus.MenuItem on.click={@is_editing = true}>"Edit the name or frequencies"</menus.MenuItem>
    <menus.MenuItem on.click={close(tally)}>"Close the net"</menus.MenuItem>
  </menus.Menu>
  if @is_editing {
    <EditNetDialog key={net.id} net={net} on.close={@is_editing = false}/>
  }
}

action close(tally: Tally) {
  skip if running

  left = match tally.undelivered {
    0 => "No message is waiting."
    1 => "1 message hasn't been delivered."
    else => "{tally.undelivered} messages haven't been delivered."
  }

  effect = "{left} Nothing in the net can change until it's reopened."
  if await dialog.confirm("Close the net?", detail: effect, accept: "Close it") {
    // allow(unchecked-edit): This is the tally that the question has just shown.
    await Server.nets.close(Seen.of(tally))
  }
}

view EditNetDialog(net: NetSummary, on.close) {
  var draft = Draft.of(net.details)

  <FormDialog label="Edit the net" form_id="edit-net" on.close={on.close()}>
    <h2>"Edit the net"</h2>
    <form
      id="edit-net"
      edits={edit @draft}
      key={net.id}
      on.submit={
        await Server.nets.update(net.id, form)
        await on.close()
      }
    >
      <NetFields draft={edit @draft}/>
      <footer>
        <button type="button" on.click={on.close()}>"Cancel"</button>
        <button class="primary">"Save"</button>
      </footer>
    </form>
  </FormDialog>
}
