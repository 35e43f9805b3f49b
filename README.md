# telemetry

An in-process publishing bus for slow consoles. SPEC.md says what it's for, and NOTES.md lists the
rules that it has to keep.
