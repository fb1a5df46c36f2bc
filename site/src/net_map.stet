// The drawing of who can hear whom.
import extra/zoomable { Zoomable }
import ../../src/listing { ListedMessage, Stop }
import ../../src/stations { ListedStation }
import ./reach
import ./ring { Curve, Ring, dot_radius, label_offset }

// A pair of stations that hear each other has one Wire, and not two.
data Wire { speaker: Int, listener: Int, is_two_way: Bool, title: Text }

fn wires(roster: [ListedStation]) -> List<Wire> {
  on_air = roster.filter(station => station.is_on_air)
  var found = List<Wire>()
  for listener in on_air {
    for speaker in on_air {
      is_two_way = speaker.hears.has(listener.id)
      if not listener.hears.has(speaker.id) or (is_two_way and speaker.id < listener.id) {
        continue
      }

      (first, second) = (listener.details.call_sign, speaker.details.call_sign)
      title = if is_two_way {
        "{first} and {second} hear each other"
      } else {
        "{first} hears {second}"
      }

      found.push(Wire { speaker: speaker.id, listener: listener.id, is_two_way, title })
    }
  }

  found
}

// Pressing a station makes its lines stand out. Until then, those of the `featured` one do.
pub view NetMap(
  net_id: Str,
  roster: [ListedStation],
  undelivered: [ListedMessage] = [],
  route: [Stop] = [],
  under_way: [(Stop, Stop)] = [],
  featured: Int? = none,
) {
  var chosen: Int? = none
  live focus = if @chosen is none { featured } else { @chosen }
  live all_wires = wires(roster)
  live shape = Ring { size: roster.size }
  live corner = @shape.corner(letters: roster.map(it => it.details.call_sign.size).max() else 0)

  <section class="card stack">
    <h2>"Who hears whom"</h2>
    if roster.is_empty() {
      <p class="empty">"Stations will be drawn here as they check in."</p>
    } else {
      <Zoomable label="Map of the net" class="frame">
        <svg class="map" viewBox="{@corner.x} {@corner.y} {-2.0 * @corner.x} {-2.0 * @corner.y}">
          <Arrowheads/>
          for wire in @all_wires key (wire.speaker, wire.listener) {
            <WireLine shape={@shape} wire={wire} focus={@focus}/>
          }
          for hop in 1..route.size {
            <HopLine
              roster={roster}
              sender={route[hop - 1]}
              receiver={route[hop]}
              class.next={hop == 1}
            />
          }
          for (sender, receiver) in under_way key sender.id {
            <HopLine
              roster={roster}
              sender={sender}
              receiver={receiver}
              class="called"
              role="img"
              aria-label="Under way from {sender.call_sign} to {receiver.call_sign}"
            />
          }
          for station in roster {
            <Node
              shape={@shape}
              station={station}
              held={undelivered.filter(message => message.holder.id == station.id)}
              is_chosen={@focus == some(station.id)}
              on.choose={@chosen = if @chosen == some(station.id) { none } else { station.id }}
            />
          }
        </svg>
      </Zoomable>
      if @chosen is some(id) and roster.get(id) is some(station) {
        <p class="caption" role="status">
          <a class="call" href="/nets/{net_id}/stations/{id}">{station.details.call_sign}</a>
          " · Hears: {reach.speakers(station, roster)} · Heard by: {reach.listeners(station, roster)}"
        </p>
      }
      <Legend
        has_route={not route.is_empty()}
        has_called={not under_way.is_empty()}
        has_held={not undelivered.is_empty()}
      />
    }
  </section>
}

// A station's dot has the color of the most urgent message that it holds.
view Node(shape: Ring, station: ListedStation, held: [ListedMessage], is_chosen: Bool, on.choose) {
  live center = shape.place(station.id)
  live most_urgent = held.map(message => message.urgency).max_by(urgency => urgency.rank)

  <g
    class={
      if @most_urgent is some(urgency) { "node holding urgency-{urgency.name}" } else { "node" }
    }
    class.off-air={not station.is_on_air}
    role="button"
    tabindex="0"
    aria-label="Station {station.details.call_sign}"
    aria-pressed={is_chosen}
    on.click={on.choose()}
    on.keydown.enter={on.choose()}
    on.keydown.space.prevent={on.choose()}
  >
    <circle cx={@center.x} cy={@center.y} r={dot_radius}/>
    if not held.is_empty() {
      <text class="held" x={@center.x} y={@center.y + 5.0} text-anchor="middle">"{held.size}"</text>
    }
    <Label shape={shape} station={station}/>
  </g>
}

view Arrowheads() {
  <defs>
    <marker
      id="arrow"
      viewBox="0 0 10 10"
      refX="9"
      refY="5"
      markerWidth="7"
      markerHeight="7"
      orient="auto"
    >
      <path d="M0 0 10 5 0 10z"/>
    </marker>
    <ThickArrowhead id="route-arrow"/>
    <ThickArrowhead id="called-arrow"/>
  </defs>
}

view ThickArrowhead(...marker) {
  <marker
    viewBox="0 0 10 10"
    refX="6.5"
    refY="5"
    markerUnits="userSpaceOnUse"
    markerWidth="17"
    markerHeight="17"
    orient="auto"
    ...
  >
    <path d="M0 0 10 5 0 10z"/>
  </marker>
}

view WireLine(shape: Ring, wire: Wire, focus: Int?) {
  <Line
    curve={shape.curve(wire.speaker, wire.listener)}
    class={if wire.is_two_way { "wire" } else { "wire one-way" }}
    class.faint={focus is some(id) and id != wire.speaker and id != wire.listener}
    role="img"
    aria-label={wire.title}
  />
}

// This covers its stations' wire, so it's dashed as that is, unless they hear each other.
view HopLine(roster: [ListedStation], sender: Stop, receiver: Stop, ...path) {
  curve = Ring { size: roster.size }.curve(sender.id, receiver.id)
  is_two_way = roster.get(sender.id)?.hears.has(receiver.id) == true
    and roster.get(receiver.id)?.hears.has(sender.id) == true

  <Line curve={curve} class="hop" class.one-way={not is_two_way} .../>
}

view Line(curve: Curve, ...path) {
  (start, pull, end) = (curve.start, curve.pull, curve.end)
  <path d="M {start.x} {start.y} Q {pull.x} {pull.y} {end.x} {end.y}" fill="none" .../>
}

view Label(shape: Ring, station: ListedStation) {
  at = shape.place(station.id, outside_by: label_offset)
  side: Literal = if at.x > 1.0 { "start" } else if at.x < -1.0 { "end" } else { "middle" }

  if shape.is_crowded() {
    is_left = at.x < -1.0
    degrees = shape.degrees(station.id) - (if is_left { 180.0 } else { 0.0 })
    <g transform="translate({at.x} {at.y}) rotate({degrees})">
      <text class="call" y="5" text-anchor={if is_left { "end" } else { "start" }}>
        {station.details.call_sign}
      </text>
    </g>
  } else {
    // A label that's above its dot ends at this point, and one that's below begins there.
    lift = 17.0 * shape.degrees(station.id).to_radians().sin() - 3.0
    <g transform="translate({at.x} {at.y + lift})" text-anchor={side}>
      <text class="call">{station.details.call_sign}</text>
      <text class="location" y="16">
        if station.is_on_air { {shortened(station.details.location)} } else { "Signed off" }
      </text>
    </g>
  }
}

fn shortened(location: Str) -> Text {
  if location.size <= 19 { location } else { "{location.first_bytes(18).trim()}…" }
}

view Legend(has_route: Bool, has_called: Bool, has_held: Bool) {
  <ul class="legend">
    <li>
      <svg viewBox="0 0 36 12" aria-hidden="true">
        <line class="wire" x1="0" y1="6" x2="36" y2="6"/>
      </svg>
      "Both hear each other"
    </li>
    <li>
      <svg viewBox="0 0 36 12" aria-hidden="true">
        <line class="wire one-way" x1="0" y1="6" x2="34" y2="6"/>
      </svg>
      "One way, toward the station that hears"
    </li>
    if has_route {
      <li>
        <svg viewBox="0 0 36 18" aria-hidden="true">
          <line class="hop" x1="0" y1="9" x2="30" y2="9"/>
        </svg>
        "The message's route"
      </li>
    }
    if has_called {
      <li>
        <svg viewBox="0 0 36 18" aria-hidden="true">
          <line class="hop called" x1="0" y1="9" x2="30" y2="9"/>
        </svg>
        "A hop under way"
      </li>
    }
    if has_held {
      <li><span class="key" aria-hidden="true">"2"</span>"Messages held"</li>
    }
  </ul>
}
