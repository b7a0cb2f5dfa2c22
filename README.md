# Device Promise Checker

Checks recorded XML conversations with home automation devices against what their own descriptions
advertise. SPEC.md has the brief, and NOTES.md the rules.
