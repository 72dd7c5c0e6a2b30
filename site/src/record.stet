// The most trains that any one bridge has carried in this browser.
import json { Json }
import storage

pub data Record { trains: Size = 0, bridge: Text = "" }
Record is Json

live slot = storage.slot("record", Record {})

pub live best = @slot.value

// If the record couldn't be saved last time, any offer tries again.
pub fn offer(score: Record) {
  is_better = score.trains > @best.trains
  if not is_better and not @slot.has_failed { return }

  // Another tab may have done better since this one last heard.
  ours = if is_better { copy score } else { copy @best }
  @slot.change(it => if ours.trains > it.trains { it = copy ours })
}
