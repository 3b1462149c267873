# Repair, Retest or Scrap

An HTTP service for a factory's rework queue. SPEC.md says what it's for.
