// The train, and the signal that holds it.
import ../rules/trains { Service }
import ../session
import ./layout
import ./motion

pub view Train() {
  engine_x = motion.engine_x else return

  <g class="train {motion.train.service.name}">
    for place in 0..motion.train.vehicles.size {
      x = engine_x - F64(place) * motion.vehicle_length
      <g
        class="vehicle"
        transform={layout.lay_along(motion.track_at(x - 18.0), motion.track_at(x + 18.0))}
      >
        <g transform="translate(18 -5)">
          if place == 0 { <Engine/> } else { <Car service={motion.train.service}/> }
        </g>
      </g>
    }
  </g>
}

view Engine() {
  for puff in 0..5 {
    <circle class="steam" cx="19" cy="-44" r="7" style.animation-delay="{puff * -300}ms"/>
  }
  <path
    class="iron"
    d="M15 -28 L14 -41 H24 L23 -28Z M-30 -13 H31 V-7 H-30Z M-31 -41 H-6 V-37 H-31Z"
  />
  <path class="brass" d="M-1 -29 v-3 a4 4 0 0 1 8 0 v3Z"/>
  <rect class="boiler" x="-12" y="-30" width="40" height="18" rx="6"/>
  <rect class="boiler" x="-28" y="-37" width="19" height="25"/>
  <rect class="window" x="-23" y="-33" width="9" height="8" rx="1"/>
  <circle class="window" cx="29" cy="-21" r="2.5"/>
  for x in [-18, -2, 14] { <circle class="wheel" cx={x} cy="-7" r="6.5"/> }
}

view Car(service: Service) {
  <rect class="iron" x="-30" y="-11" width="60" height="3"/>
  match service {
    :local | :express => {
      <rect class="body" x="-28" y="-35" width="56" height="26" rx="3"/>
      <path class="roof" d="M-29 -33 q0 -6 8 -6 H21 q8 0 8 6Z"/>
      for x in [-23, -11, 2, 14] {
        <rect class="window" x={x} y="-30" width="9" height="9" rx="1"/>
      }
    }
    :goods => {
      <rect class="body" x="-27" y="-37" width="54" height="28" rx="2"/>
      <path class="planks" d="M-9 -36 V-10 M9 -36 V-10 M-9 -36 L9 -10 M9 -36 L-9 -10"/>
    }
    :coal => {
      <path class="iron" d="M-25 -27 l8 -8 l8 2 l8 -6 l10 5 l7 -1 l9 8Z"/>
      <path class="body" d="M-28 -28 H28 L25 -9 H-25Z"/>
      <path class="planks" d="M-14 -28 V-9 M0 -28 V-9 M14 -28 V-9"/>
    }
  }
  for x in [-17, 17] { <circle class="wheel" cx={x} cy="-5" r="4.5"/> }
}

pub view Signal() {
  <g
    class="signal"
    class.clear={session.play.game.line == :crossing}
    transform="translate({layout.west_end - 32.0} {layout.deck_y - 4.0})"
  >
    <path class="mast" d="M-2.5 0 V-92 L0 -100 L2.5 -92 V0Z"/>
    <g transform="translate(0 -80)">
      <g class="arm">
        <rect class="blade" x="-38" y="-5" width="40" height="10"/>
        <rect class="stripe" x="-31" y="-5" width="5" height="10"/>
      </g>
      <circle class="light" r="7"/>
    </g>
  </g>
}
