import ./variations { proof_of }

test "the sample has a requirement in every state, and lacks no value" {
  sample = bookshop(Moment.epoch())
  variations = survey(sample.library, sample.runs, none)
  expect sample.library.requirements.keys().map(id => proof_of(id, variations))
    == [:proven, :proven, :failing, :stale, :untested, :uncovered]
  expect variations.all(variation => variation.missing_values.is_empty())
}
