// The law about how well a rule fits.

part of proved

// Other things being equal, the rule that requires more fits better.
pub proof fn particular_fits_better(general: Rule, particular: Rule, facts: Known) {
  require particular.required.size > general.required.size
  require particular.optional == general.optional or general.optional.is_empty()

  claim particular.fit(facts) > general.fit(facts)
}
