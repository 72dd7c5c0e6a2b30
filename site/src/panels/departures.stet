// The next four trains, and what each will do to the bridge.
import ../rules/survey
import ../rules/train_cards { Departure }
import ../session
import ../words
import ./beam_link { BeamLink }

pub view Departures() {
  live coming = train_cards.departures(session.play.game)

  <ol class="departures" aria-label="Coming trains">
    for place, departure in @coming key place {
      <Ticket
        departure={departure}
        is_next={place == 0}
        is_behind_hold={@coming[..place].any(earlier => earlier.is_held())}
      />
    }
  </ol>
}

view Ticket(departure: Departure, is_next: Bool, is_behind_hold: Bool) {
  live verdict = match session.play.game.line {
    :closed => "Canceled"
    :crossing if is_next => "Crossing"
    :held(_) if is_next => "Held"
    _ if is_behind_hold => "Delayed"
    _ if departure.is_held() => "Will be held"
    else => "Can cross"
  }

  <li class="panel band-{survey.band(departure.percent).name}" class.held={departure.is_held()}>
    <p class="caption">
      <span>{words.clock(departure.hour)}</span><span class="verdict">{@verdict}</span>
    </p>
    <p>
      <strong>{departure.train.service.label}</strong>
      <span class="tonnes">"{departure.train.tonnes()} t"</span>
    </p>
    <div class="bar"><div style.width="{min(departure.percent, 100)}%"></div></div>
    <small>"Loads " <BeamLink at={departure.worst}/> " to {words.load(departure.percent)}"</small>
  </li>
}
