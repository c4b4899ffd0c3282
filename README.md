# Foundry Tooling Returns

An HTTP service on Postgres that keeps a foundry's tooling register. SPEC.md says what it's for.
