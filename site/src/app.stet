import widgets/dialog
import widgets/shortcuts
import widgets/toasts
import widgets/tooltips
import ./state/commands
import ./state/plan
import ./views/bus_form { BusDialog }
import ./views/details { Details }
import ./views/inspector { AddButtons, Inspector }
import ./views/next_post { NextPost }
import ./views/player { Player }
import ./views/top_bar { TopBar }
import ./views/verdict { Refusal, Verdict }
import ./views/yard_plan { YardPlan }

view Page() {
  var keys = shortcuts.Listener()

  <div
    class="app dark"
    on.keydown={if @keys.press(event, commands.heard) is some(command) { commands.run(command) }}
  >
    <TopBar/>
    if plan.is_unreadable {
      <p class="alert warning">
        "The depot that was saved here can't be read, so this is a sample."
      </p>
    }
    <main>
      <section class="panel" aria-label="The yard">
        <div class="toolbar"><AddButtons/><Player/></div>
        <YardPlan/>
        <Inspector/>
      </section>
      <aside>
        if plan.is_refused { <Refusal/> } else { <Verdict/> }
        if plan.totals.short > 0 { <NextPost/> }
      </aside>
      if not plan.is_refused { <Details/> }
    </main>
    <BusDialog/>
    <dialog.ConfirmDialog/>
    <toasts.ToastList/>
    <tooltips.Tooltips/>
  </div>
}
