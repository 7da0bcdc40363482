# Isolation method rule registry

An HTTP service on Postgres that judges isolation procedures by the rules that safety leads save. SPEC.md describes it.
