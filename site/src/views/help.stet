// What the page does, what it takes for granted, and its keys.
import icons { Icon }
import widgets/dialog
import widgets/shortcuts
import ../rules/charging { handover_minutes }
import ../state/commands

pub view HelpButton() {
  var is_open = false

  <button
    class="ghost icon"
    aria-label="How it works"
    data-tip="How it works"
    on.click={@is_open = true}
  >
    <Icon name={icons.circle_help}/>
  </button>
  if @is_open {
    <dialog.Dialog aria-label="Help" class="help" on.close={@is_open = false}>
      <h2 tabindex="-1" autofocus>"How it works"</h2>
      <p>
        "Lay out bays, charger posts and lanes, and list your buses. After every change, the page "
        "matches buses to bays and cables, and runs the night."
      </p>
      <ul>
        <li>
          "A cable goes round every bay's bus, even in an empty bay, and never crosses a lane. "
          "Select a post to see how far it gets."
        </li>
        <li>
          "A cable serves one bus at a time. It passes to a waiting bus when its own leaves, or "
          "with a night crew, {handover_minutes} minutes after its own is full. A dotted "
          "cable has moved on to another bus."
        </li>
        <li>
          "A bus's form lets you choose its bay and its post. Your choices come first, even if "
          "another bus goes without, but give no head start for a cable or for power."
        </li>
        <li>"A post shares its rated power among its cables, and never gives more."</li>
        <li>
          "The site never draws more than the lowest limit that applies, and shares that out as a "
          "post does. The limits move no bus. The least supply is a Site limit that costs no bus "
          "anything, where 1 kW less would."
        </li>
        <li>"The page doesn't check that a bus can drive to its bay."</li>
        <li>"A bay takes one bus a night. Charging has no losses, and doesn't slow near full."</li>
      </ul>
      <h3>"Keys"</h3>
      <p>
        "Tab to a piece, and the arrows move it by 0.5 m, or by 2 m with Shift. Enter goes to its "
        "fields. R, D and Delete work only while the focus is in the yard's panel."
      </p>
      <shortcuts.Sheet commands={commands.all}/>
      <footer><button on.click={@is_open = false}>"Close"</button></footer>
    </dialog.Dialog>
  }
}
