// The full rules, behind a button.
import widgets/dialog
import widgets/shortcuts
import ../clock
import ../keys
import ../rules/beam { replacement_hours, touch_up_hours }
import ../rules/game { patience_hours, trains_per_spare }
import ../rules/surface { paint_drying_hours, primer_drying_hours }
import ../rules/work_list { most_listed }
import ./forecast { WeatherKey }

pub view Handbook() {
  var is_open = false

  <button
    class="ghost"
    on.click={
      clock.pause()
      @is_open = true
    }
  >
    "How to play"
  </button>
  if @is_open {
    <dialog.Dialog class="handbook" aria-label="The foreman's handbook" on.close={@is_open = false}>
      <h2 tabindex="-1" autofocus>"The foreman's handbook"</h2>
      <Chapters/>
      <shortcuts.Sheet class="keys" commands={keys.commands}/>
      <footer>
        <button class="primary" on.click={@is_open = false}>"Back to the bridge"</button>
      </footer>
    </dialog.Dialog>
  }
}

view Chapters() {
  <div class="chapters">
    <section>
      <h3>"Load"</h3>
      <p>
        "A beam's load is the most that the next four trains would ask of it, as a share of what "
        "it can bear now. As rust thins it, it can bear less, and it hands some of its force to "
        "its neighbors. The Paintwork view tags any beam at 75% or more."
      </p>
    </section>
    <section>
      <h3>"Trains"</h3>
      <p>
        "A train that would take any beam over 100% is held at the signal. If it waits "
        "{patience_hours} hours, the bridge closes. Trains get heavier as the days go by, and "
        "gales come more often."
      </p>
    </section>
    <section>
      <h3>"Painters"</h3>
      <p>
        "Scrape, prime and paint, in that order. Primer is wet for {primer_drying_hours} hours "
        "and paint for {paint_drying_hours}, and rain washes either off. Paint stops all loss "
        "until the spray wears through it. A crew on the whole job waits for its primer to dry, so "
        "you'll get more done with the work list."
      </p>
    </section>
    <section>
      <h3>"Riveters"</h3>
      <p>
        "Only a replacement brings back strength. It takes {replacement_hours} hours and a spare "
        "beam, and you earn a spare every {trains_per_spare} trains. After the first hour there's "
        "a gap, and the rest of the frame carries its load. The new beam still needs its coats."
      </p>
    </section>
    <section>
      <h3>"The work list"</h3>
      <p>
        "Add up to {most_listed} beams, and free painters take one coat at a time: priming first, "
        "then painting, then scraping, and higher rows before lower. They never put on a coat "
        "that rain would spoil. The picture marks each beam with its row, and it leaves the list "
        "when fresh paint on it dries."
      </p>
    </section>
    <section>
      <h3>"Orders come first"</h3>
      <p>
        "A crew leaves list work if you give an order for its beam, or remove that beam. If you "
        "need painters and none are free, you get the crew that's lower on the list. Half-done "
        "scraping is lost. Moving a row, by its arrows or by dragging, interrupts nobody."
      </p>
    </section>
    <section class="wide">
      <h3>"Touching up"</h3>
      <p>
        "The table of beams says how much dry paint is left. Touch up, or T, brings it back to "
        "100% in {touch_up_hours} hours of work, with no drying time. Work stops in a shower, and "
        "it's lost if the old paint wears through first. Painters never take it from the work list."
      </p>
    </section>
    <section class="wide">
      <h3>"Weather"</h3>
      <WeatherKey/>
    </section>
  </div>
}
