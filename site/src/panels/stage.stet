// The picture, and the notices that lie over it.
import extra/zoomable { Zoomable }
import widgets/tabs
import ../picture/scene { Scene }
import ../session
import ./hold_notice { HoldNotice }
import ./lenses { Lenses }

pub view Stage() {
  <div class="stage">
    <Lenses/>
    <tabs.Panel id="lens" class="picture">
      <div class="view">
        <Zoomable label="View of the bridge" most={4.0}><Scene/></Zoomable>
        if not session.is_running and not session.is_closed {
          <p class="caption paused">
            if session.has_begun { "Paused" } else { "Press Start to run the clock" }
          </p>
        }
      </div>
      <HoldNotice/>
    </tabs.Panel>
  </div>
}
