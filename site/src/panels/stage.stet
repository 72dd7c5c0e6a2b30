// The picture, and the notices that lie over it.
import page
import extra/zoomable { Zoom, Zoomable }
import widgets/tabs
import ../clock
import ../picture/layout
import ../picture/scene { Scene }
import ../session
import ./hold_notice { HoldNotice }
import ./lenses { Lenses }

// A tag's text is 15 units high. If that comes to under 11 pixels, it's enlarged to just over.
const text_units = 15.0
const least_text_pixels = 11.0
const enlarged_text_pixels = 11.25

// How much the tags have to be enlarged to be read. Zooming in shrinks them back, so more fit.
fn tag_scale(picture_width: F64, zoom: F64) -> F64 {
  text_pixels = text_units * max(1.0, picture_width) * zoom / layout.width
  if text_pixels >= least_text_pixels { 1.0 } else { enlarged_text_pixels / text_pixels }
}

pub view Stage() {
  var zoom = Zoom()
  var picture_width = layout.width

  task follow_width {
    await page.watch_rect(".stage .view", rect => if rect is some(box) {
      @picture_width = box.width
    })
  }

  <div class="stage">
    <Lenses/>
    <tabs.Panel id="lens" class="picture">
      <div class="view">
        <Zoomable label="View of the bridge" most={4.0} zoom={edit @zoom}>
          <Scene tag_scale={tag_scale(@picture_width, @zoom.scale)}/>
        </Zoomable>
        if not clock.is_running and not session.is_closed {
          <p class="caption paused">
            if clock.has_begun { "Paused" } else { "Press Start to run the clock" }
          </p>
        }
      </div>
      <HoldNotice/>
    </tabs.Panel>
  </div>
}
