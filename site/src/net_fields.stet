// The fields of the forms that open a net and edit one.
import editing { Draft }
import icons { Icon }
import ../../share/frequencies { max_side_frequencies }
import ../../src/net { NetDetails }
import ./layout { Field }

pub view NetFields(edit draft: Draft<NetDetails>) {
  <Field label="Name" value={edit @draft.name} placeholder="County storm exercise" required/>
  <Field label="Frequency" value={edit @draft.frequency} placeholder="146.520 MHz simplex"/>

  // Removing a row draws the rest afresh, so that a double click can't remove two.
  for at, _ in @draft.side_frequencies key (@draft.side_frequencies.size, at) {
    <div class="one-line">
      <Field label="Side frequency {at + 1}" value={edit @draft.side_frequencies[at]}/>
      <button
        type="button"
        class="ghost icon"
        aria-label="Remove side frequency {at + 1}"
        on.click={_ = @draft.side_frequencies.remove(at)}
      >
        <Icon name={icons.x}/>
      </button>
    </div>
  }
  <div>
    <button
      type="button"
      disabled={@draft.side_frequencies.size >= max_side_frequencies}
      on.click={_ = @draft.side_frequencies.add()}
    >
      <Icon name={icons.plus}/>
      "Add a side frequency"
    </button>
  </div>
}
