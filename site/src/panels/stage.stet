// The picture, and the notices that lie over it.
import page
import extra/zoomable { Zoom, Zoomable }
import widgets/tabs
import ../clock
import ../picture/layout
import ../picture/scene { Scene }
import ../picture/spots
import ../session
import ./hold_notice { HoldNotice }
import ./lenses { Lenses }

pub view Stage() {
  var zoom = Zoom()
  var picture_width = layout.width

  task follow_width {
    await page.watch_rect(".stage .view", rect => if rect is some(box) {
      @picture_width = box.width
    })
  }

  <div class="stage">
    <Lenses/>
    <tabs.Panel id="lens" class="picture">
      <div class="view">
        <Zoomable label="View of the bridge" most={4.0} zoom={edit @zoom}>
          <Scene tag_scale={spots.tag_scale(@picture_width, @zoom.scale)}/>
        </Zoomable>
        if not clock.is_running and not session.is_closed {
          <p class="caption paused">
            if clock.has_begun { "Paused" } else { "Press Start to run the clock" }
          </p>
        }
      </div>
      <HoldNotice/>
    </tabs.Panel>
  </div>
}
