import widgets/dialog
import widgets/toasts
import widgets/tooltips
import ./keys
import ./panels/closure { Closure }
import ./panels/departures { Departures }
import ./panels/forecast { Forecast }
import ./panels/inspector { Inspector }
import ./panels/masthead { Masthead }
import ./panels/register { Register }
import ./panels/roster { Roster }
import ./panels/stage { Stage }
import ./panels/work_list { WorkList }
import ./session

view Page() {
  <main class="dark page" on.keydown={keys.press(event)}>
    <Masthead/>
    <div class="desk">
      <div class="column">
        <Stage/>
        <Forecast/>
        <Departures/>
        if not session.is_closed { <WorkList/> }
        <Register/>
      </div>
      <div class="column">
        if session.is_closed { <Closure/> }
        <Inspector/>
        if not session.is_closed { <Roster/> }
      </div>
    </div>
    <dialog.ConfirmDialog/>
    <toasts.ToastList/>
    <tooltips.Tooltips/>
  </main>
}
