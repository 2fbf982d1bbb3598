# Calls That Didn't Settle It

An HTTP service that links an airline's customer calls into underlying problems, and shows which
kinds of answer lead to another call. SPEC.md is the brief, and NOTES.md has the rules.
