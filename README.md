# paradoxes

A Stet package that probes a rule for dividing goods, and reports where it's unfair. SPEC.md says what it's for.
