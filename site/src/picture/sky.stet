// The time of day and the weather.
import random
import ../clock
import ../rules/frame { Point }
import ../session
import ../words
import ./layout

pub type Light = night | twilight | day

pub table light_at(hour_of_day: Int) -> Light {
  6..=17           => :day
  4..=5 or 18..=20 => :twilight
  else             => :night
}

// Scatters copies of a short stroke over a band that's `depth` deep.
fn scatter(seed: Int, count: Int, depth: Int, stroke: Str) -> Text {
  var rng = random.new(seed), path = ""
  for _ in 0..count {
    path.add("M{rng.below(1600) - 100} {rng.below(depth)}{stroke}")
  }

  path
}

const stars = scatter(1, 90, 260, "h0")
const raindrops = scatter(2, 60, 140, "l-5 18")
const spray_sheets: List<Text> = [3, 4, 5].map(seed => scatter(seed, 70, 50, "h0"))

pub view Heavens() {
  live time = F64(words.hour_of_day(session.play.game.hour)) + clock.progress

  <g class="heavens">
    <path class="stars" d={stars}/>
    <circle class="sun" r="30" transform={orbit((@time - 3.5) / 18.0)}/>
    <path
      class="moon"
      d="M6 -20 a21 21 0 1 0 13 28 a19 19 0 0 1 -13 -28"
      transform={orbit((@time - 20.0).floor_mod(24.0) / 9.0)}
    />
  </g>
}

// A body rises at 0 and sets at 1, and then it stays under the horizon.
fn orbit(share: F64) -> Text {
  angle = (min(share, 1.0) * 180.0).to_radians()
  layout.move_to(Point { x: 700.0 + 620.0 * angle.cos(), y: 460.0 - 400.0 * angle.sin() })
}

pub view Spray() {
  for i, sheet in spray_sheets key i {
    <path class="spray" d={sheet} style.animation-delay="{i * -900}ms"/>
  }
}

pub view Rain() {
  <g class="rain">
    for band in -1..4 {
      <path d={raindrops} transform="translate({band * -39} {band * 140})"/>
    }
  </g>
}
