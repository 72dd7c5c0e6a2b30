// The buttons that list a beam or send a crew to it. Each order says how its job would turn out, or
// why it can't begin.
import icons { Icon }
import ../rules/crews { Order }
import ../rules/outcomes { Outcome }
import ../rules/surface { Surface }
import ../session
import ../words

const single_coats: List<Order> = [:scrape, :prime, :paint]

// Whole job and Touch up share a button, since each ends in fresh paint and no beam suits both.
fn order_for_fresh_paint(surface: Surface) -> Order {
  if surface.has_dry_paint() { :touch_up } else { :all_coats }
}

pub view Orders(at: Int) {
  live coats = session.play.game.beams[at].surface.coats()
  live next_coat = single_coats.get(@coats) else :paint
  live fresh_paint_order = order_for_fresh_paint(session.play.game.beams[at].surface)
  live fresh_paint = outcomes.of_order(session.play.game, at, @fresh_paint_order)
  live one_coat = outcomes.of_order(session.play.game, at, @next_coat)
  live replacement = outcomes.of_order(session.play.game, at, :replace)
  live frees_train = @replacement is some(:frees_train(_, _, _))

  <div class="orders">
    <div id="listing"><ListButton at={at} class.primary={not @frees_train}/></div>
    <div id="fresh-paint">
      <OrderButton at={at} order={@fresh_paint_order}>
        <Icon name={icons.paint_roller}/>
      </OrderButton>
      <Prospect at={at} order={@fresh_paint_order} outcome={@fresh_paint}/>
    </div>
    <div id="one-coat">
      <div class="coats">
        for place, order in single_coats key place {
          <OrderButton at={at} order={order}>
            if place < @coats { <Icon name={icons.check}/> }
          </OrderButton>
        }
      </div>
      <Prospect at={at} order={@next_coat} outcome={@one_coat}/>
    </div>
    <div id="replacement">
      <OrderButton at={at} order={:replace} class.primary={@frees_train}>
        <Icon name={icons.hammer}/>
      </OrderButton>
      <Prospect at={at} order={:replace} outcome={@replacement}/>
    </div>
  </div>
}

view ListButton(at: Int, ...button) {
  live is_listed = session.work_list.has(at)
  live refusal = session.play.game.refusal_to_add(at)

  <button
    disabled={not @is_listed and @refusal is not none}
    on.click={session.toggle_listed(at)}
    ...
  >
    <Icon name={if @is_listed { icons.list_x } else { icons.list_plus }}/>
    if @is_listed { "Remove from list" } else { "Add to list" }
  </button>
  if @refusal == :full { <p class="muted">"The list is full"</p> }
}

view OrderButton(at: Int, order: Order, children: view(), ...button) {
  <button
    disabled={session.play.game.refusal(at, order) is not none}
    on.click={session.make_move(at, :send(order))}
    ...
  >
    children()
    {order.label}
  </button>
}

view Prospect(at: Int, order: Order, outcome: Outcome?) {
  live game = session.play.game

  if @game.refusal(at, order) is some(reason) {
    // A crew on the beam stops every order, so only the last line says so.
    if reason == :occupied and order != :replace { return }
    <p class="muted">{words.refusal(reason, order, @game.beams[at].surface)}</p>
  } else if outcome is some(expected) {
    <p class={if expected.is_setback() { "warning" } else { "success" }}>
      {words.outcome(expected, @game)}
    </p>
  }
}
