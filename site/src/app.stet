// A console for a simulated rooftop farm. This file lays the page out.
import widgets/tooltips
import ./scene/scene { Scene }
import ./session
import ./views/top_bar { TopBar }

view Page() {
  <main class="console">
    <TopBar/>
    <Scene farm={session.farm} is_paused={session.is_paused}/>
    <tooltips.Tooltips/>
  </main>
}
