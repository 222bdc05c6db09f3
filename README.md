# Withholding Relief Review

An HTTP service that reviews claims for reduced withholding tax through layers of funds. SPEC.md has
the brief.
