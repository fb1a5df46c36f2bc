// The dialog that logs a message.
import widgets/toasts
import ../../share/urgency { Urgency }
import ../../src/access { Standing }
import ../../src/messages
import ../../src/stations { ListedStation }
import ./form_dialog { FormDialog }
import ./message_parts { UrgencyBadge }

pub view LogMessageDialog(net_id: Str, roster: [ListedStation], standing: Standing, on.close) {
  var origin: Int? = standing.own_station
  live by_call_sign = roster.sorted_by(station => station.details.call_sign[..])
  live senders = @by_call_sign.filter(station => standing.may_work.has(station.id))

  <FormDialog label="New message" form_id="new-message" on.close={on.close()}>
    <h2>"New message"</h2>
    <form
      id="new-message"
      on.submit={
        number = await Server.messages.log(net_id, form)
        toasts.show("Logged as message {number}.", kind: :success)
        await on.close()
      }
    >
      <div class="pair">
        <div>
          <label>
            "Sender"
            <select name="origin" value={edit @origin} required>
              <StationOptions choices={@senders}/>
            </select>
          </label>
        </div>
        <div>
          <label>
            "Addressee"
            <select name="destination" required>
              <StationOptions
                choices={@by_call_sign.filter(station => some(station.id) != @origin)}
              />
            </select>
          </label>
        </div>
      </div>
      <UrgencyChoice/>
      <label>
        "Text"
        <textarea name="text" rows="3"></textarea>
        <small>
          "Optional. Only controllers and the stations that it has reached can read it."
        </small>
      </label>
      <footer>
        <button type="button" on.click={on.close()}>"Cancel"</button>
        <button class="primary">"Log it"</button>
      </footer>
    </form>
  </FormDialog>
}

view StationOptions(choices: [ListedStation]) {
  <option value="">"Choose…"</option>
  for station in choices {
    (call_sign, location) = (station.details.call_sign, station.details.location)
    <option value={station.id}>
      if location.is_blank() { {call_sign} } else { "{call_sign} · {location}" }
    </option>
  }
}

view UrgencyChoice() {
  <fieldset name="urgency">
    <legend>"How urgent is it?"</legend>
    <div class="pair">
      for urgency in Urgency.all {
        <label class="choice">
          <input type="radio" name="urgency" value={urgency.name} checked={urgency is :routine}/>
          <span><UrgencyBadge urgency={urgency}/><small>{urgency.meaning}</small></span>
        </label>
      }
    </div>
  </fieldset>
}
