// The beams that the painters are to see to, in order, and when each will be done.
import icons { Icon }
import extra/sortable { Sortable }
import ../picture/girder
import ../rules/survey
import ../rules/work_list { most_listed }
import ../session
import ../viewing
import ../words
import ./beam_link { BeamLink }

pub view WorkList() {
  <section class="panel work-list" aria-label="Work list" tabindex="-1">
    <h2 class="caption">
      <span>"Work list"</span><span>"{session.work_list.size} of {most_listed}"</span>
    </h2>
    if session.work_list.is_empty() {
      <p class="muted">
        "Pick a beam and press " <strong>"Add to list"</strong>
        ", or L. The painters will fit its coats around the showers."
      </p>
    } else {
      <Sortable
        class="rows"
        items={session.work_list}
        id={at => at}
        name={at => session.play.game.name_of(at)}
        label="Listed beams"
        on.move={session.make_move(value.id, :move_in_list(value.to.index))}
      >
        view row(at) { <Row at={at}/> }
      </Sortable>
    }
  </section>
}

view Row(at: Int) {
  live game = session.play.game
  live name = @game.name_of(at)
  live look = girder.look_of(@game.beams[at])
  live load = session.loads[at].percent
  live dry_hour = session.dry_hours.get(at)

  row = session.work_list.find(at) else return

  <div class="entry" class.picked={viewing.selected == at}>
    <span class="list-place">"{row + 1}"</span>
    <span class="name"><BeamLink at={at}/></span>
    <span class="swatch look-{@look.name}">{@look.label}</span>
    <span class="load band-{survey.band(@load).name}">
      "Load " <strong>{words.load(@load)}</strong>
    </span>
    if @game.beams[at].steel == 0 and not @game.beams[at].is_being_replaced() {
      <span class="outlook warning">"Rusted through"</span>
    } else if @dry_hour is some(hour) {
      <span class="outlook success">"Dry by day {words.day(hour)}, {words.clock(hour)}"</span>
    } else {
      <span class="outlook warning">"Not before the bridge closes"</span>
    }
    <span class="tools">
      <MoveButton at={at} to={row - 1} aria-label="Move {@name} up">
        <Icon name={icons.arrow_up}/>
      </MoveButton>
      <MoveButton at={at} to={row + 1} aria-label="Move {@name} down">
        <Icon name={icons.arrow_down}/>
      </MoveButton>
      <button
        class="icon small ghost"
        aria-label="Remove {@name}"
        on.click={session.make_move(at, :remove_from_list)}
      >
        <Icon name={icons.x}/>
      </button>
    </span>
  </div>
}

// At the end of the list it isn't `disabled`, since that would take the keyboard's focus away.
view MoveButton(at: Int, to: Int, children: view(), ...button) {
  <button
    class="icon small ghost"
    aria-disabled={not (0 <= to < session.work_list.size)}
    on.click={session.make_move(at, :move_in_list(to))}
    ...
  >
    children()
  </button>
}
