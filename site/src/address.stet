// The address names the bridge, so that a reload finds it and a friend can be sent it.
import router
import ./rules/design { Seed }

pub fn bridge() -> Seed? { Seed.of(try (try router.query("bridge")).to_int()) }

pub fn set_bridge(seed: Seed) {
  if bridge() != seed { router.replace("?bridge={seed}") }
}
