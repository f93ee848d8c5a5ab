// The page's title, and the buttons that act on the whole depot.
import icons { Icon }
import ../state/plan
import ./inspector { CommandButton }

pub view TopBar() {
  <header class="top">
    <h1><Icon name={icons.plug_zap}/>"Bus Depot Charger Layout"</h1>
    <CommandButton label="Undo" command={:undo} disabled={not plan.can_undo}>
      <Icon name={icons.undo_2}/>
    </CommandButton>
    <CommandButton label="Redo" command={:redo} disabled={not plan.can_redo}>
      <Icon name={icons.redo_2}/>
    </CommandButton>
  </header>
}
