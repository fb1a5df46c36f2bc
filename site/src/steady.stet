// Keeps a call's buttons and a station's boxes from moving under a finger.
//
// Those are each in a SteadyTarget, and all that's above one has to be *steady*: its height doesn't
// follow what it shows, and what doesn't fit scrolls inside it. A Notice can be steady, and so can
// a Panel, in panel.stet. Put anything else that comes, goes or grows below the targets.
// board_screen.css says what's above what, and src/testing/busy_net.tests tests it all.

// The browser doesn't scroll this from under a finger. It's off for someone who can't press it.
pub view SteadyTarget(is_steady: Bool, children: view(), ...div) {
  <div class.steady-target={is_steady} ...>children()</div>
}

pub type SteadyHeight = two_lines | three_lines

// A sentence at the top of the board. With no `steady_height`, it's as tall as its words.
pub view Notice(steady_height: SteadyHeight?, children: view(), ...p) {
  <p
    class="notice"
    class.steady-notice={steady_height is not none}
    class.three-lines={steady_height is some(:three_lines)}
    ...
  >
    <span>children()</span>
  </p>
}
