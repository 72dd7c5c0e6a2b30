// The whole picture, from the back to the front.
import ../session
import ../viewing
import ../words
import ./bridge
import ./layout
import ./railway
import ./scenery
import ./sky
import ./tags
import ./workers

pub view Scene(tag_scale: F64) {
  live light = sky.light_at(words.hour_of_day(session.play.game.hour))
  live weather = session.play.game.weather()

  <svg
    class="scene {@light.name} {@weather.name} lens-{viewing.lens.name}"
    viewBox="0 0 {layout.width} {layout.height}"
    role="group"
    aria-label="The bridge"
  >
    <scenery.Backdrop><sky.Heavens/></scenery.Backdrop>
    <scenery.Masonry frame={session.play.game.design.frame}/>
    <railway.Signal/>
    <railway.Train/>
    <bridge.Steelwork key={session.play.game.design.seed}/>
    <scenery.Sea><workers.Crews/></scenery.Sea>
    <sky.Spray/>
    if @weather == :shower { <sky.Rain/> }
    <tags.Tags scale={tag_scale}/>
  </svg>
}
