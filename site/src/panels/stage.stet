// The picture, and the notices that lie over it.
import extra/zoomable { Zoom, Zoomable }
import widgets/tabs
import ../picture/layout
import ../picture/scene { Scene }
import ../session
import ./hold_notice { HoldNotice }
import ./lenses { Lenses }

// Below this many pixels, app.css has one column, and the picture fills all but the margins.
const narrow_width = 992
const margins = 18

// A tag's 15 units of text come to 11.25 pixels if a unit is this many.
const least_pixels_per_unit = 0.75

var window_width = Window.size().0

task follow_window {
  loop {
    await Window.wait_for(["resize"])
    @window_width = Window.size().0
  }
}

// How much the tags have to be enlarged to be read. Zooming in shrinks them back, so more fit.
fn tag_scale(width: Int, zoom: F64) -> F64 {
  if width >= narrow_width { return 1.0 }

  pixels_per_unit = F64(max(1, width - margins)) * zoom / layout.width
  max(1.0, least_pixels_per_unit / pixels_per_unit)
}

pub view Stage() {
  var zoom = Zoom()

  <div class="stage">
    <Lenses/>
    <tabs.Panel id="lens" class="picture">
      <div class="view">
        <Zoomable label="View of the bridge" most={4.0} zoom={edit @zoom}>
          <Scene tag_scale={tag_scale(@window_width, @zoom.scale)}/>
        </Zoomable>
        if not session.is_running and not session.is_closed {
          <p class="caption paused">
            if session.has_begun { "Paused" } else { "Press Start to run the clock" }
          </p>
        }
      </div>
      <HoldNotice/>
    </tabs.Panel>
  </div>
}
