// A console for a simulated rooftop farm. This file lays the page out.
import widgets/tooltips
import ./charts/charts { Charts }
import ./scene/scene { Scene }
import ./session
import ./views/diagnosis { Diagnosis }
import ./views/mischief { Mischief }
import ./views/top_bar { TopBar }

view Page() {
  <main class="console">
    <TopBar/>
    <div class="desk">
      <div class="watching">
        <Scene farm={session.farm} is_paused={session.is_paused}/>
        <Charts farm={session.farm}/>
      </div>
      <div class="inquiring">
        <Mischief/>
        <Diagnosis/>
      </div>
    </div>
    <tooltips.Tooltips/>
  </main>
}
