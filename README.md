# Uploads From the Field

A survey intake service on Postgres. SPEC.md says what it's for.
