// The buttons that send a crew to a beam. Each says how its job would turn out, or why it can't
// begin.
import icons { Icon }
import ../rules/crews { Order }
import ../rules/outlook { Outcome }
import ../session
import ../words

const single_coats: List<Order> = [:scrape, :prime, :paint]

pub view Orders(at: Int) {
  live coats = session.current.beams[at].surface.coats()
  live next_coat = single_coats.get(@coats) else :paint
  live whole_job = outlook.of_order(session.current, at, :all_coats)
  live one_coat = outlook.of_order(session.current, at, @next_coat)
  live replacement = outlook.of_order(session.current, at, :replace)
  live frees_train = @replacement is some(:frees_train(_, _, _))

  <div class="orders">
    <div id="whole-job">
      <OrderButton at={at} order={:all_coats} class.primary={not @frees_train}>
        <Icon name={icons.paint_roller}/>
      </OrderButton>
      <Prospect at={at} order={:all_coats} outcome={@whole_job}/>
    </div>
    <div id="one-coat">
      <div class="coats">
        for place, order in single_coats key place {
          <OrderButton at={at} order={order}>
            if place < @coats { <Icon name={icons.check}/> }
          </OrderButton>
        }
      </div>
      <Prospect at={at} order={@next_coat} outcome={@one_coat}/>
    </div>
    <div id="replacement">
      <OrderButton at={at} order={:replace} class.primary={@frees_train}>
        <Icon name={icons.hammer}/>
      </OrderButton>
      <Prospect at={at} order={:replace} outcome={@replacement}/>
    </div>
  </div>
}

view OrderButton(at: Int, order: Order, children: view(), ...button) {
  <button
    disabled={session.current.refusal(at, order) is not none}
    on.click={session.send(at, order)}
    ...
  >
    children()
    {order.label}
  </button>
}

view Prospect(at: Int, order: Order, outcome: Outcome?) {
  live game = session.current

  if @game.refusal(at, order) is some(reason) {
    // A crew on the beam stops every order, so only the last line says so.
    if reason == :occupied and order != :replace { return }
    <p class="muted">{words.refusal(reason, order, @game.beams[at].surface)}</p>
  } else if outcome is some(expected) {
    <p class={if expected.is_setback() { "warning" } else { "success" }}>
      {words.outcome(expected, @game)}
    </p>
  }
}
