// The notice that's posted when the bridge closes.
import ../record
import ../rules/game { patience_hours }
import ../rules/outlook
import ../session
import ../words
import ./beam_link { BeamLink }

pub view Closure() {
  live game = session.current
  live last = outlook.departures(@game)[0]

  <section class="closure" role="alert">
    <h2>"Bridge closed"</h2>
    <p class="score"><strong>{@game.carried.with_noun("train", "trains")}</strong> " carried"</p>
    <p id="cause">
      "On day {words.day(@game.hour)}, a train of {@last.train.tonnes()} tonnes waited "
      "{patience_hours} hours for "
      <BeamLink at={@last.worst}/>
      ", which had {@game.beams[@last.worst].steel_percent()}% of its steel left."
    </p>
    <p id="standing">
      if @game.carried >= record.best.trains {
        "That's your record."
      } else {
        "Your record is {record.best.trains}, at {record.best.bridge}."
      }
    </p>
    <div class="choices">
      <button on.click={session.start_again()}>"Try it again"</button>
      <button class="primary" on.click={session.start_new_bridge()}>"Next bridge"</button>
    </div>
  </section>
}
