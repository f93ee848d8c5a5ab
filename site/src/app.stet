import widgets/dialog
import widgets/shortcuts
import widgets/toasts
import widgets/tooltips
import ./state/commands
import ./state/drag
import ./state/plan
import ./views/bus_form { BusDialog }
import ./views/details { Details }
import ./views/inspector { AddButtons, Inspector }
import ./views/next_post { NextPost }
import ./views/periods { PeriodDialog }
import ./views/player { Player }
import ./views/top_bar { TopBar }
import ./views/verdict { Refusal, Verdict }
import ./views/yard_plan { YardPlan }

view Page() {
  var keys = shortcuts.Listener()

  fn hear(key: KeyEvent, heard: [shortcuts.Command<commands.Action>]) {
    if @keys.press(key, heard) is some(command) { commands.run(command) }
  }

  <div
    class="app dark"
    on.keydown={hear(event, commands.anywhere)}
    on.pointerdown={drag.give_way_to_a_pinch(event)}
  >
    <TopBar/>
    if plan.is_unreadable {
      <p class="alert warning">
        "The depot that was saved here can't be read, so this is a sample."
      </p>
    }
    <main>
      // The tabindex keeps the focus in the panel after a click between its controls.
      <section
        class="panel"
        aria-label="The yard"
        tabindex="-1"
        on.keydown={hear(event, commands.in_the_yard)}
      >
        <div class="toolbar"><AddButtons/><Player/></div>
        <YardPlan/>
        <Inspector/>
      </section>
      <aside>
        if plan.is_refused { <Refusal/> } else { <Verdict/> }
        if plan.totals.short > 0 { <NextPost/> }
      </aside>
      if not plan.is_refused { <Details/> }
    </main>
    <BusDialog/>
    <PeriodDialog/>
    <dialog.ConfirmDialog/>
    <toasts.ToastList/>
    <tooltips.Tooltips/>
  </div>
}
