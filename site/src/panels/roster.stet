// Where each crew is, and when it will be free.
import ../clock
import ../rules/crews { Crew }
import ../rules/game { trains_per_spare }
import ../rules/outlook
import ../session
import ../words
import ./beam_link { BeamLink }

pub view Roster() {
  live spares = session.play.game.spares.with_noun("spare beam", "spare beams")
  live to_go = trains_per_spare - session.play.game.carried % trains_per_spare

  <section class="panel roster" aria-label="Crews">
    <ul>
      for crew in Crew.all { <CrewRow crew={crew}/> }
    </ul>
    <p id="spares">
      <strong>{@spares}</strong> ", and one more after {@to_go.with_noun("train", "trains")}"
    </p>
    <label>
      <input
        type="checkbox"
        role="switch"
        checked={clock.pauses_for_crews}
        on.change={clock.set_pauses_for_crews(checked)}
      />
      "Pause when a crew finishes"
    </label>
  </section>
}

view CrewRow(crew: Crew) {
  live game = session.play.game

  <li class="crew-{crew.name}">
    <strong>{crew.title()}</strong>
    if @game.place_of(crew) is some(at) and @game.activity(at) is some(activity) {
      <small>
        "{activity.label} "
        <BeamLink at={at}/>
        if outlook.free_at(@game, at) is some(hour) { " · free at {words.clock(hour)}" }
      </small>
      if @game.beams[at].has_list_work() {
        <span class="badge list-work">"List work"</span>
      } else if @game.can_recall(at) {
        <button
          class="link recall"
          aria-label="Recall {crew.title()}"
          on.click={session.make_move(at, :recall)}
        >
          "Recall"
        </button>
      }
    } else {
      <small class="success">"Ready for orders"</small>
    }
  </li>
}
