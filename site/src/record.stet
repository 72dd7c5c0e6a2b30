// The most trains that any one bridge has carried in this browser.
import json { Json }
import storage
import ./session

pub data Record { trains: Size = 0, bridge: Text = "" }
Record is Json

live slot = storage.slot("record", Record {})

pub live best = @slot.value

live score = Record { trains: session.play.game.carried, bridge: session.play.game.design.name }

// If the record couldn't be saved last time, any offer tries again.
pub fn offer_score() {
  is_better = @score.trains > @best.trains
  if not is_better and not @slot.has_failed { return }

  // Another tab may have done better since this one last heard.
  ours = if is_better { copy @score } else { copy @best }
  @slot.change(it => if ours.trains > it.trains { it = copy ours })
}

// A game that's loaded counts too, since it may have been saved when the record couldn't be.
task count_score {
  restart on @score

  offer_score()
}
