# Where Readers Slow Down

A collector of anonymous scroll reports. SPEC.md says what it's for.
