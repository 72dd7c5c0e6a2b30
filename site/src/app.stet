import widgets/tooltips
import ./panels/departures { Departures }
import ./panels/forecast { Forecast }
import ./panels/inspector { Inspector }
import ./panels/masthead { Masthead }
import ./panels/roster { Roster }
import ./panels/stage { Stage }

view Page() {
  <main class="dark page">
    <Masthead/>
    <div class="desk">
      <div class="column"><Stage/><Forecast/><Departures/></div>
      <div class="column"><Roster/><Inspector/></div>
    </div>
    <tooltips.Tooltips/>
  </main>
}
