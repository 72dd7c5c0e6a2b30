// The notice that's posted when the bridge closes.
import ../record
import ../rules/game { patience_hours }
import ../rules/train_cards
import ../session
import ../words
import ./beam_link { BeamLink }

pub view Closure() {
  live game = session.play.game
  live last = train_cards.departures(@game)[0]
  live gap = @game.beams.find_where(beam => beam.is_cut_out())

  <section class="closure" role="alert">
    <h2>"Bridge closed"</h2>
    <p class="score"><strong>{@game.carried.with_noun("train", "trains")}</strong> " carried"</p>
    // Often no one beam has held the train for its whole wait, so this speaks of the closing hour.
    <p id="cause">
      "On day {words.day(@game.hour)}, a train of {@last.train.tonnes()} tonnes waited "
      "{patience_hours} hours. At the end it would have overloaded "
      <BeamLink at={@last.worst}/>
      if @gap == @last.worst {
        ", which was cut out for replacement."
      } else {
        ", which had {@game.beams[@last.worst].steel_percent()}% of its steel left."
        if @gap is some(at) { " " <BeamLink at={at}/> " was cut out for replacement." }
      }
    </p>
    <p id="standing">
      if @game.carried >= record.best.trains {
        "That's your record."
      } else {
        "Your record is {record.best.trains}, at {record.best.bridge}."
      }
    </p>
    <div class="choices">
      <button on.click={session.start_again()}>"Try it again"</button>
      <button class="primary" on.click={session.start_new_bridge()}>"Next bridge"</button>
    </div>
  </section>
}
