// A search pauses often, so that replies are heard before their consents expire.

const items_between_pauses = 256

// For a loop over cheap items, `done` of which are behind it.
pub fn pause_now_and_then<E>(done: Int, pause: fn() fails E) fails E {
  if done % items_between_pauses == 0 { pause() }
}
