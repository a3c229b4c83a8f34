// What the page tells a newcomer.
import widgets/dialog
import widgets/shortcuts
import ./controls

// It suggests one thing at a time, and goes once the viewer has tried them all.
pub view Hint(shirkers: Int, has_followed: Bool) {
  if not controls.has_blown {
    <p class="hint panel">"Drag across the sky to draw a headwind."</p>
  } else if not has_followed {
    <p class="hint panel">
      if shirkers == 0 {
        "Tap a bird to see its tallies."
      } else {
        "Tap a shirker to see who remembers it."
      }
    </p>
  }
}

pub view Guide() {
  <dialog.Dialog class="guide" aria-label="About this world" on.close={controls.close_guide()}>
    <h2 tabindex="-1" autofocus>"Somebody has to go first"</h2>
    <p>
      "An ibis just behind another’s wingtip rides rising air, and gets its strength back. The one "
      "in front only tires, and turns from white through gold to crimson."
    </p>
    <p>
      "Both birds count every moment of that help. A leader that’s owed enough offers a swap. A "
      "shirker ignores the offer, so its debt passes the leader’s limit, and the line breaks."
    </p>
    <p>
      "That leader holds a grudge until the whole debt is repaid. Till then it won’t lead that "
      "bird, even one that now plays fair, or let it cut into its line, though it may ride that "
      "bird’s wake. Once they’re even, it takes a whole limit to start another grudge. A shirker "
      "that’s left alone until it’s spent gives in, and takes its turn."
    </p>
    <p>
      "A grudge also gives a shirker a bad name. Once a second, each fair bird tells all within 10 m "
      "the names that it has heard, and a line in which any bird has heard of a shirker keeps it "
      "out. Hearsay breaks no line, though. Follow a bird with a bad name, and all who have heard "
      "of it wear a blue dot."
    </p>
    <p>
      "Once it plays fair it owes a turn, and wears a yellow ring. It flies to the front, one such "
      "bird at a time, and stays until it has helped others for 10 s. If nobody rides its wake for "
      "15 s it tries another line, and if it shirks it starts again from zero. At 10 s its name is "
      "cleared and forgotten, but tallies and grudges stay."
    </p>
    <p>
      "“Let it rest” spares the bird that you’re following for 10 s from your last press. It stays "
      "in its wake, swaps with nobody and doesn’t leave over what it’s owed. That help is tallied, "
      "so like any fair bird it hangs back if its debt nears its leader’s limit. That ends its rest, "
      "and it swaps as any other would. While a bird hangs back, the button is disabled and R does "
      "nothing. Nor can a shirker rest, or a bird that owes a turn, or one that’s in front or alone."
    </p>
    <p class="muted">
      "Drag to draw a headwind, and tap a bird to follow it. Scroll or pinch to zoom. Pan with two "
      "fingers, a right drag or the arrow keys."
    </p>
    <shortcuts.Sheet commands={controls.commands}/>
    <footer>
      <button class="primary" on.click={controls.close_guide()}>"Back to the sky"</button>
    </footer>
  </dialog.Dialog>
}
