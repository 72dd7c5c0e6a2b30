// The picture, and the notices that lie over it.
import extra/zoomable { Zoomable }
import widgets/tabs
import ../picture/scene { Scene }
import ./hold_notice { HoldNotice }
import ./lenses { Lenses }

pub view Stage() {
  <div class="stage">
    <Lenses/>
    <tabs.Panel id="lens" class="picture">
      <Zoomable label="View of the bridge" most={4.0}><Scene/></Zoomable>
      <HoldNotice/>
    </tabs.Panel>
  </div>
}
