# Two-Sided Foster Profiles

An HTTP service that matches a rescue's animals with foster homes. SPEC.md describes it.
