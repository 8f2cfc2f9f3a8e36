# Sharing Credit for Sales

A TCP server that divides each sale among the campaign visits that led to it. It's being built, as SPEC.md and NOTES.md describe.
