// The forms and buttons that check a station in and change it.
import editing { Draft }
import icons { Icon }
import text_search
import widgets/combobox { Option }
import widgets/dialog
import ../../src/people
import ../../src/stations { ListedStation }
import ./form_dialog { FormDialog }
import ./layout { Field }

view NewStationFields() {
  <Field
    label="Call sign"
    id="call-sign"
    name="call_sign"
    class="call-field"
    autocapitalize="characters"
    autocomplete="off"
    required
  />
  <Field label="Location" name="location" autocomplete="off"/>
}

pub view CheckInForm(net_id: Str) {
  <form class="one-line" on.submit={await Server.stations.check_in(net_id, form)}>
    <NewStationFields/>
    <button class="primary">"Check in"</button>
  </form>
}

// This stays open and takes the focus back, since stations call in one after another.
pub view VoiceCheckInForm(net_id: Str) {
  <form
    class="one-line"
    on.submit={
      await Server.stations.check_in_by_voice(net_id, form)
      form.reset()
      Window.focus("call-sign")
    }
  >
    <NewStationFields/>
    <button><Icon name={icons.mic}/>"Check in by voice"</button>
  </form>
}

pub view OnAirButton(net_id: Str, station: ListedStation, held_count: Int) {
  action sign_off() {
    skip if running

    held = held_count.with_noun("message", "messages")
    effect =
      "{station.details.call_sign} still holds {held}, which can't move until it's back on the air."
    if held_count == 0
        or await dialog.confirm("Sign off?", detail: effect, accept: "Sign off anyway") {
      await Server.stations.set_on_air(net_id, station.id, false)
    }
  }

  if station.is_on_air {
    <button class="on-air" on.click={sign_off()}><Icon name={icons.power}/>"Sign off"</button>
  } else {
    <button
      class="primary on-air"
      on.click={await Server.stations.set_on_air(net_id, station.id, true)}
    >
      "Back on the air"
    </button>
  }
}

pub view EditStationDialog(net_id: Str, station: ListedStation, on.close) {
  var draft = Draft.of(station.details)

  <FormDialog label="Edit the station" form_id="edit-station" on.close={on.close()}>
    <h2>"Edit the station"</h2>
    <form
      id="edit-station"
      edits={edit @draft}
      key={station.id}
      on.submit={
        await Server.stations.update(net_id, station.id, form)
        await on.close()
      }
    >
      <Field label="Call sign" class="call-field" value={edit @draft.call_sign} required/>
      <Field label="Location" value={edit @draft.location}/>
      <footer>
        <button type="button" on.click={on.close()}>"Cancel"</button>
        <button class="primary">"Save"</button>
      </footer>
    </form>
  </FormDialog>
}

pub view LinkDialog(net_id: Str, station: ListedStation, on.close) {
  var draft = Draft.of(station.link)
  var search = ""
  live everyone = Server.people.list()
  live accounts = (@everyone else []).map(person => Option {
    value: person.id,
    label: "{person.name} ({person.email})",
  })

  <FormDialog label="Link an account" form_id="link-account" on.close={on.close()}>
    <h2>"Who works {station.details.call_sign}?"</h2>
    <form
      id="link-account"
      edits={edit @draft}
      key={station.id}
      on.submit={
        await Server.stations.link(net_id, station.id, form)
        await on.close()
      }
    >
      <combobox.SelectField
        aria-label="Operator"
        placeholder="Search by name or email"
        value={edit @draft.operator_id}
        options={@accounts.filter(option => text_search.contains(option.label, @search))}
        saved={@accounts.first_where(option => station.link.operator_id == option.value)}
        on.search={@search = value}
      />
      <p class="muted">
        "They can then speak for this station in the app, and read its messages. Leave this blank for a station that only has a radio."
      </p>
      <footer>
        <button type="button" on.click={on.close()}>"Cancel"</button>
        <button class="primary">"Save"</button>
      </footer>
    </form>
  </FormDialog>
}
