// What's under the plan: the timeline or the list of buses.
import icons { Icon }
import widgets/tabs
import ../state/plan
import ../state/roster
import ./bus_table { BusTable }
import ./periods { Periods }
import ./policy { PolicyFields }
import ./timeline { Timeline }

type Tab = night | buses

pub view Details() {
  var tab = Tab.night

  <section class="panel details" aria-label="The night and the buses">
    <div class="toolbar">
      <tabs.Tabs
        id="details"
        aria-label="Details"
        items={Tab.all}
        selected={@tab}
        on.select={@tab = value}
      >
        view label(item) {
          if item is :night { "The night" } else { "Buses ({plan.outcomes.size})" }
        }
      </tabs.Tabs>
      <button class="small" on.click={roster.open_new()}>
        <Icon name={icons.plus}/>"Add a bus"
      </button>
      <PolicyFields/>
    </div>
    <Periods/>
    <tabs.Panel id="details">
      match @tab {
        :night => <Timeline/>
        :buses => <BusTable/>
      }
    </tabs.Panel>
  </section>
}
