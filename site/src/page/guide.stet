// A short guide to what's on the screen, and some things to try.
import icons { Icon }
import widgets/dialog
import widgets/shortcuts
import ./keys

var is_open = false

pub fn open() { @is_open = true }

pub view Guide() {
  <button class="ghost icon" aria-label="How it works" data-tip="How it works" on.click={open()}>
    <Icon name={icons.circle_question_mark}/>
  </button>
  if @is_open {
    <dialog.Dialog class="guide" aria-label="The guide" on.close={@is_open = false}>
      <h2 tabindex="-1" autofocus>"How it works"</h2>
      <p>
        "Two radios that speak at once, near a listener, ruin each other's messages. So the sensors "
        "take turns, in a round of slots that repeats. Those that are far apart, or have a hill "
        "between them, can share a slot. Each slot has a color."
      </p>
      <p>
        "Each bead is a reading: gold for fair weather, and blue for rain. A turn carries up to 12 "
        "of them one hop toward the barn, so they pile up at the relays that everyone depends on. "
        "Turns by load gives those relays extra turns, but along a chain it can lengthen the delay."
      </p>
      <p>
        "Strain is what the most burdened sensor must send, over what its turns can carry. Above "
        "100% it can't keep up. It's an average, so chance or rain can still fill a pile below 100%. "
        "A reading that's due while there's a full pile on its route is missed. "
        "Turns as needed gives extra turns where they help, and aims for 90% or less."
      </p>
      <h3>"Things to try"</h3>
      <ul>
        <li>"Point at a sensor to see who it waits for, or at a slot to see who shares it."</li>
        <li>"Call a storm, and then give turns by load to clear the piles."</li>
        <li>"Wall off some sensors with a ridge, and rescue them with a relay on its summit."</li>
        <li>"Raise hills between the branches. How short can you make the round?"</li>
      </ul>
      <div class="wide-only">
        <h3>"Keys"</h3>
        <p>"Tab to the crosshair, aim it with the arrows, and use a tool with Enter."</p>
        <shortcuts.Sheet commands={keys.commands}/>
      </div>
      <footer>
        <button class="primary" on.click={@is_open = false}>"Back to the prairie"</button>
      </footer>
    </dialog.Dialog>
  }
}
