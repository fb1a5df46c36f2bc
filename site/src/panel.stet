// The frame of the prompt, and of each side frequency.

// `steady_for` is the longest script that it may have to show, and makes it steady (steady.stet).
// panel.css says how its height is worked out, and what to change if you add a line.
pub view Panel(is_side: Bool, is_under_way: Bool, steady_for: Text?, children: view(), ...section) {
  <section
    class="prompt dark"
    class.lead={not is_side}
    class.side={is_side}
    class.under-way={is_under_way}
    class.steady-panel={steady_for is not none}
    ...
  >
    if steady_for is some(longest) { <div class="longest" data-words={longest}></div> }
    <div class="body">children()</div>
  </section>
}
