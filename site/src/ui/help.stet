// The dialog that says how to read the estuary.
import widgets/dialog
import widgets/shortcuts
import ./controls

pub view Help(on.close) {
  var has_touch_screen = Window.matches_media("(pointer: coarse)")

  <dialog.Dialog class="help" aria-label="How it works" on.close={on.close()}>
    // The dialog scrolls to whatever has the focus.
    <h2 tabindex="-1" autofocus>"How it works"</h2>
    <p>
      "High water runs inland as a pale band, and reaches each port at its own time. A ship sails only when its pilot has a plan with enough water for all of it."
    </p>
    <ul class="dial-key">
      <li>
        <Dial><path d="M 6 26 A 15 15 0 0 1 26 6" class="arc"/></Dial>
        "One turn of a ship's dial is one tide. While the bead is on a solid arc, it could sail without stopping, though it may wait for another ship to pass."
      </li>
      <li>
        <Dial><path d="M 6 26 A 15 15 0 0 1 26 6" class="arc dashed"/></Dial>
        "On a dashed arc it could sail, but would wait in a deep pool on the way. A dim dial means that it's waiting for a berth."
      </li>
      <li>
        <Dial>
          <circle cx="20" cy="20" r="15" class="barred"/>
          <circle cx="20" cy="5" r="3.5" class="target"/>
        </Dial>
        "This ship's pilot has found no way through, and the same target marks where to dredge: a bar that's too shallow even at high water, a berth that's too shallow at low water, or a shoal that's too long to cross on one tide."
      </li>
    </ul>
    <p>
      "Drag to scoop sand, and then dump it somewhere else. You can't dump where it would ground a ship. The currents slowly fill your cuts, and towns grow with the cargo that gets through."
    </p>
    <p>
      "Undo takes back the last use of the dredger, but not the time since. It's refused if the sand would ground a ship, or if the currents have carried off too much of it."
    </p>
    <p>
      if @has_touch_screen { "Touch" } else { "Press" }
      " a port's label for its survey, which says how long each kind of ship has to get in on a tide. Choose a kind to see its route. Green marks show what to dig for it to be open three hours a tide, and their outline is wider where more must go. Unless it's barred, “Send for one” makes it the port's next ship."
    </p>
    if @has_touch_screen {
      <p>
        "Pinch to look closer, drag with two fingers to move the chart, and touch a ship to see its plan."
      </p>
    } else {
      <p>
        "Scroll, pinch or use the +, - and arrow keys to look closer, and point at a ship to see its plan."
      </p>
      <shortcuts.Sheet commands={controls.commands}/>
    }
    <footer>
      <button class="primary" on.click={on.close()}>"Back to the water"</button>
    </footer>
  </dialog.Dialog>
}

view Dial(children: view()) {
  <svg viewBox="0 0 40 40" aria-hidden="true">
    <circle cx="20" cy="20" r="15" class="rim"/>
    children()
    <circle cx="9.4" cy="9.4" r="2.6" fill="white"/>
  </svg>
}
