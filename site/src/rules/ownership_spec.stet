// What opening a file may do to a result. It's only for claims, and is written apart from
// ownership.stet, so that a slip there doesn't change this too.
import ./library { Library }
import ./runs { Run }

// A result shows all that it did, and applies to a variation just if it was made for that one.
pub spec fn is_settled(now: Run, was: Run, library: Library) -> Bool {
  is_own = was.library_identity == library.identity
  is_same = was.origin == library.variation_origin(was.variation) and was.origin != ""
  was == Run {
    ..now,
    library_identity: was.library_identity,
    origin: was.origin,
    variation: was.variation,
  }
    and (now.variation == was.variation or not (is_own or is_same))
    and if library.has(now.variation) {
      now.variation == was.variation
        and (is_own or is_same or (was.origin == "" and library.owns(was.library_identity)))
    }
}
