// The dialogs that log a message or a reply.
import widgets/toasts
import ../../share/urgency { Urgency }
import ../../src/access { Standing }
import ../../src/listing { ListedMessage }
import ../../src/messages
import ../../src/stations { ListedStation }
import ./form_dialog { FormDialog }
import ./message_parts { UrgencyBadge }

pub view LogMessageDialog(net_id: Str, roster: [ListedStation], standing: Standing, on.close) {
  var origin: Int? = standing.own_station
  live by_call_sign = roster.sorted_by(station => station.details.call_sign[..])
  live senders = @by_call_sign.filter(station => standing.may_work.has(station.id))

  <FormDialog label="New message" form_id="new-message" on.close={on.close()}>
    <h2>"New message"</h2>
    <form
      id="new-message"
      on.submit={
        number = await Server.messages.log(net_id, form)
        toasts.show("Logged as message {number}.", kind: :success)
        await on.close()
      }
    >
      <div class="pair">
        <div>
          <label>
            "Sender"
            <select name="origin" value={edit @origin} required>
              <StationOptions choices={@senders}/>
            </select>
          </label>
        </div>
        <div>
          <label>
            "Addressee"
            <select name="destination" required>
              <StationOptions
                choices={@by_call_sign.filter(station => some(station.id) != @origin)}
              />
            </select>
          </label>
        </div>
      </div>
      <Contents on.cancel={on.close()}/>
    </form>
  </FormDialog>
}

pub view ReplyDialog(net_id: Str, original: ListedMessage, on.close) {
  <FormDialog label="Reply to message {original.number}" form_id="reply" on.close={on.close()}>
    <h2>"Reply to message {original.number}"</h2>
    // allow(unchecked-edit): The original's urgency is only a suggestion, and nothing is replaced.
    <form
      id="reply"
      key={original.number}
      on.submit={
        number = await Server.messages.reply(net_id, original.number, form)
        toasts.show("Logged as message {number}.", kind: :success)
        await on.close()
      }
    >
      <p class="addresses">
        "From " <span class="call">{original.destination.call_sign}</span>
        " for " <span class="call">{original.origin.call_sign}</span>
      </p>
      <Contents urgency={original.urgency} on.cancel={on.close()}/>
    </form>
  </FormDialog>
}

// What both forms have below their addresses.
view Contents(urgency: Urgency = :routine, on.cancel) {
  <UrgencyChoice first={urgency}/>
  <label>
    "Text"
    <textarea name="text" rows="3"></textarea>
    <small>"Optional. Only controllers and the stations that it has reached can read it."</small>
  </label>
  <footer>
    <button type="button" on.click={on.cancel()}>"Cancel"</button>
    <button class="primary">"Log it"</button>
  </footer>
}

view StationOptions(choices: [ListedStation]) {
  <option value="">"Choose…"</option>
  for station in choices {
    (call_sign, location) = (station.details.call_sign, station.details.location)
    <option value={station.id}>
      if location.is_blank() { {call_sign} } else { "{call_sign} · {location}" }
    </option>
  }
}

view UrgencyChoice(first: Urgency) {
  var preset = first  // so that a later change to the original doesn't change the form

  <fieldset name="urgency">
    <legend>"How urgent is it?"</legend>
    <div class="pair">
      for urgency in Urgency.all {
        <label class="choice">
          <input type="radio" name="urgency" value={urgency.name} checked={urgency == @preset}/>
          <span><UrgencyBadge urgency={urgency}/><small>{urgency.meaning}</small></span>
        </label>
      }
    </div>
  </fieldset>
}
