import ../session
import ../viewing

// A beam's name, which selects it.
pub view BeamLink(at: Int) {
  live name = session.play.game.name_of(at)

  <button class="link" aria-label="Show {@name}" on.click={viewing.select(at)}>{@name}</button>
}
