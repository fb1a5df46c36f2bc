// The frame of the prompt, and of each side frequency.

// Given `room`, a panel is sized by that and not by what's in it. So no button in it or below it
// moves, whatever it comes to show.
pub view Panel(is_side: Bool, is_under_way: Bool, room: Text?, children: view(), ...section) {
  <section
    class="prompt dark"
    class.lead={not is_side}
    class.side={is_side}
    class.under-way={is_under_way}
    class.steady={room is not none}
    ...
  >
    if room is some(longest) { <div class="room" data-words={longest}></div> }
    <div class="body">children()</div>
  </section>
}
