// Says why a train is at the signal, and how long there is to put that right.
import icons { Icon }
import ../rules/beam { replacement_hours }
import ../rules/game { patience_hours }
import ../rules/outlook
import ../session
import ../words
import ./beam_link { BeamLink }

const most_named = 3

pub view HoldNotice() {
  live game = session.play.game
  live overloaded = @game.overloaded()

  :held(since) = @game.line else return

  <div class="hold-notice" role="status">
    <Icon name={icons.octagon_alert}/>
    <p>
      <strong>"{@game.train().service.label} held."</strong>
      " It would overload "
      for place, at in @overloaded[..min(@overloaded.size, most_named)] key at {
        if place > 0 { ", " }
        <BeamLink at={at}/>
      }
      if @overloaded.size > most_named { " and {@overloaded.size - most_named} more" }
      if outlook.release_hour(@game) is some(hour) {
        ". It will be able to cross at {words.clock(hour)}."
      } else {
        ". The bridge closes in {words.hours(since + patience_hours - @game.hour)}, "
        "and a replacement takes {replacement_hours}."
      }
    </p>
  </div>
}
