// The picture, and the notices that lie over it.
import extra/zoomable { Zoomable }
import ../picture/scene { Scene }
import ./hold_notice { HoldNotice }

pub view Stage() {
  <div class="stage">
    <Zoomable label="View of the bridge" most={4.0}><Scene/></Zoomable>
    <HoldNotice/>
  </div>
}
