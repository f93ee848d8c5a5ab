// The page's title, and the buttons that act on the whole depot.
import icons { Icon }
import uploads
import widgets/menus
import ../rules/samples { Sample }
import ../state/documents
import ../state/plan
import ./help { HelpButton }
import ./inspector { CommandButton }

pub view TopBar() {
  <header class="top">
    <h1><Icon name={icons.plug_zap}/>"Bus Depot Charger Layout"</h1>
    <CommandButton label="Undo" command={:undo} disabled={not plan.can_undo}>
      <Icon name={icons.undo_2}/>
    </CommandButton>
    <CommandButton label="Redo" command={:redo} disabled={not plan.can_redo}>
      <Icon name={icons.redo_2}/>
    </CommandButton>
    <menus.Menu class="ghost">
      view label() { "Start from" <Icon name={icons.chevron_down}/> }
      for sample in Sample.all {
        <menus.MenuItem on.click={documents.start_from(sample)}>{sample.label}</menus.MenuItem>
      }
    </menus.Menu>
    <uploads.FileButton
      class="ghost"
      accept=".json,.csv"
      multiple={false}
      data-tip="A saved depot, or a CSV list of buses"
      on.files={for file in value { documents.open(file) }}
    >
      <Icon name={icons.folder_open}/>"Open"
    </uploads.FileButton>
    <menus.Menu class="ghost">
      view label() { <Icon name={icons.download}/>"Download" }
      <menus.MenuItem on.click={documents.download_depot()}>"The whole depot"</menus.MenuItem>
      <menus.MenuItem on.click={documents.download_buses()}>"The buses, as CSV"</menus.MenuItem>
    </menus.Menu>
    <HelpButton/>
  </header>
}
