// The page's title, and the buttons that act on the whole depot.
import icons { Icon }
import ../state/commands
import ../state/plan

pub view TopBar() {
  <header class="top">
    <h1><Icon name={icons.plug_zap}/>"Bus Depot Charger Layout"</h1>
    <button
      class="ghost icon"
      aria-label="Undo"
      data-tip="Undo"
      disabled={not plan.can_undo}
      on.click={commands.run(:undo)}
    >
      <Icon name={icons.undo_2}/>
    </button>
    <button
      class="ghost icon"
      aria-label="Redo"
      data-tip="Redo"
      disabled={not plan.can_redo}
      on.click={commands.run(:redo)}
    >
      <Icon name={icons.redo_2}/>
    </button>
  </header>
}
