import icons { Icon }
import ./views/verdict { Verdict }
import ./views/yard_plan { YardPlan }

view Page() {
  <div class="app dark">
    <header class="top">
      <h1><Icon name={icons.plug_zap}/>"Bus Depot Charger Layout"</h1>
    </header>
    <main>
      <section class="panel stage" aria-label="The yard"><YardPlan/></section>
      <aside><Verdict/></aside>
    </main>
  </div>
}
