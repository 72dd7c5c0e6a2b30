// The most trains that any one bridge has carried in this browser.
import json { Json }
import storage

pub data Record { trains: Size = 0, bridge: Text = "" }
Record is Json

live slot = storage.slot("record", Record {})

pub live best = @slot.value

pub fn offer(score: Record) {
  if score.trains <= @best.trains { return }

  // Another tab may have done better since this one last heard.
  @slot.change(it => if score.trains > it.trains { it = copy score })
}
