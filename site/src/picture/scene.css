/* The time of day picks the colors, and the weather mixes a haze into them. */
.scene {
  display: block;
  width: 100%;
  user-select: none;

  --haze: 0%;
  --haze-color: #56646f;
  --sky-top: color-mix(in srgb, var(--haze-color) var(--haze), var(--zenith));
  --sky-low: color-mix(in srgb, var(--haze-color) calc(var(--haze) * 0.75), var(--horizon));
  --cloud: color-mix(in srgb, var(--haze-color) var(--haze), var(--lit-cloud));
  --ghost: #14232b88;
  --clear-sky: 1;
  --starlight: 0;
  --spray-size: 2.5;
  --spray-reach: 50px 390px;
}

.day { --zenith: #7fbcd6; --horizon: #f3efd9; --lit-cloud: #fffdf4; --land: #4f7f8c; --sea: #21708c; --stone: #c4b193 }
.twilight { --zenith: #6776ad; --horizon: #fbcfa3; --lit-cloud: #fbdccb; --land: #54557f; --sea: #345a86; --stone: #b39682 }

.night {
  --zenith: #16254d;
  --horizon: #59749f;
  --lit-cloud: #64779f;
  --land: #16254a;
  --sea: #17375a;
  --stone: #74788a;
  --ghost: #ffffff88;
  --starlight: 0.85;
}

.shower { --haze: 66%; --clear-sky: 0 }
.gale { --haze: 50%; --haze-color: #4a6a68; --clear-sky: 0.3; --spray-size: 5; --spray-reach: 240px 150px }

/* The engineer's views fade the scenery to a blueprint, so that only the beams have color. */
.lens-load, .lens-forces {
  --zenith: #0c2140;
  --horizon: #16365e;
  --lit-cloud: #17345a;
  --land: #0a1c36;
  --sea: #0d2646;
  --stone: #24456e;
  --ghost: #ffffff88;
  --haze: 0%;
  --clear-sky: 0;
  --blisters: 0;
}

.lens-forces { --rust-spots: 0 }
