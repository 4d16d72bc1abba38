# Shared Antarctic Flights

A field station's HTTP service, on Postgres. It fills research teams' cargo requests across shared
flights, and divides the flying bill. SPEC.md is the brief, and NOTES.md has the rules.
