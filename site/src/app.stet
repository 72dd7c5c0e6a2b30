import widgets/tooltips
import ./panels/forecast { Forecast }
import ./panels/inspector { Inspector }
import ./panels/masthead { Masthead }
import ./panels/roster { Roster }
import ./picture/scene { Scene }

view Page() {
  <main class="dark page">
    <Masthead/>
    <div class="desk">
      <div class="column"><Scene/><Forecast/></div>
      <div class="column"><Roster/><Inspector/></div>
    </div>
    <tooltips.Tooltips/>
  </main>
}
