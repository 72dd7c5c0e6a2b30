// The whole picture, from the back to the front.
import ../session
import ./bridge
import ./layout
import ./railway
import ./scenery
import ./workers

pub view Scene() {
  <svg
    class="scene"
    viewBox="0 0 {layout.width} {layout.height}"
    role="group"
    aria-label="The bridge"
  >
    <scenery.Backdrop/>
    <scenery.Masonry frame={session.current.design.frame}/>
    <railway.Signal/>
    <railway.Train/>
    <bridge.Steelwork key={session.current.design.seed}/>
    <scenery.Sea><workers.Crews/></scenery.Sea>
  </svg>
}
