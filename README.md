# Uncertain Top Up Queue
A TCP queue for phone credit orders that are unsafe to repeat. SPEC.md says what it's for.
