# Seeded tamper spot checks

An HTTP service on Postgres that draws reproducible samples of an append-only log for auditors to check. SPEC.md describes it.
