// The sky, the land and the sea. Their colors come from scene.css.
import ../rules/frame { Frame }
import ./layout { deck_y, east_end, height, west_end, width }

// Its children are in the sky, behind the clouds and the hills.
pub view Backdrop(children: view()) {
  <defs>
    <linearGradient id="sky" x1="0" y1="0" x2="0" y2="1">
      <stop class="sky-top" offset="0"/>
      <stop class="sky-low" offset="0.72"/>
    </linearGradient>
  </defs>
  <rect width={width} height={height} fill="url(#sky)"/>
  children()
  <g class="clouds">
    <Cloud x={60} y={120} scale={1.1}/>
    <Cloud x={560} y={78} scale={0.8}/>
    <Cloud x={820} y={215} scale={0.55}/>
    <Cloud x={1130} y={140} scale={1.25}/>
  </g>
  <path
    class="far-hills"
    d="M0 250 Q70 215 140 250 T300 300 Q380 290 470 345 T700 398 Q800 380 880 350 T1050 305 Q1130 310 1220 262 T1400 245 V410 H0Z"
  />
  <path
    class="near-hills"
    d="M0 310 Q120 300 220 355 T480 404 H930 Q1060 392 1150 362 T1400 315 V410 H0Z"
  />
  <rect class="far-sea" y="404" width={width} height={height - 404.0}/>
  <path
    class="glints"
    d="M280 420h70m150 12h110m40 -16h50m170 22h90m110 -19h60M380 452h90m250 4h130"
  />
  <g class="lighthouse" transform="translate(575 406)">
    <path class="near-hills" d="M-34 2 Q-10 -14 8 -9 T40 2Z"/>
    <path class="tower" d="M-5 -9 L-3 -34 H3 L5 -9Z"/>
    <circle class="lamp" cy="-37" r="3"/>
  </g>
}

view Cloud(x: Int, y: Int, scale: F64) {
  <path
    class="cloud"
    transform="translate({x} {y}) scale({scale})"
    d="M0 0 a18 18 0 0 1 26 -15 a30 30 0 0 1 52 -18 a36 36 0 0 1 66 10 a24 24 0 0 1 40 23Z"
  />
}

pub view Masonry(frame: Frame) {
  <Viaduct x={west_end - 200.0}/>
  <Viaduct x={east_end - 14.0}/>
  for i, joint in frame.joints key i {
    if joint.at.y >= 0.0 { continue }
    <g class="pier" transform={layout.move_to(layout.place(joint.at))}>
      <path class="stone" d="M-28 6 H28 V16 H23 L30 90 H-30 L-23 16 H-28Z"/>
      <path class="courses" d="M-23 16h46M-24 32h48M-26 48h52M0 16v16M-11 32v16M12 32v16M0 48v16"/>
    </g>
  }
}

view Viaduct(x: F64) {
  <g transform="translate({x} {deck_y})">
    <path
      class="stone"
      d="M0 -4 H214 V16 H208 L218 200 H166 V72 a26 26 0 0 0 -52 0 V200 H94 V72 a26 26 0 0 0 -52 0 V200 H-4 L6 16 H0Z"
    />
    <path class="courses" d="M6 16H208M3 72H42M94 72h20M166 72h45M1 120H42M94 120h20M166 120h48"/>
  </g>
}

// Its children float between the waves.
pub view Sea(children: view()) {
  <path class="wave back" d={swell(492, 7)}/>
  children()
  <path class="wave middle" d={swell(513, 9)}/>
  <path class="wave front" d={swell(538, 11)}/>
}

// A row of crests that's wider than the picture, so that it can slide sideways.
fn swell(y: Int, depth: Int) -> Text {
  crests = " q50 {2 * depth} 100 0".repeat(18)
  "M-200 {y - depth}{crests} V{height + 40.0} H-200Z"
}
