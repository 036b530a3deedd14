# Notes

## Open questions
- SPEC.md holds output until the standby acknowledges it, but after a takeover there's no standby
  left. The survivor sends its output at once. Should it wait for a new standby instead?
- SPEC.md names one fault, a crash. So only the primary crashes, at most once, and the links delay
  messages but lose none until then. Should a partition, or a crash of the standby, be simulated?
- SPEC.md doesn't say what happens to an input whose log record dies with the primary. Clients are
  taken to send it again, so the standby goes on from the first input that its log lacks.

## Rules that must always hold
1. At every matching log position, both machines have identical task memory and registers.
2. No output leaves the primary until the standby has acknowledged the events that caused it.
3. Across a takeover, the receiver accepts each output number once, with no gaps.
4. The standby never contradicts an output that the receiver has already accepted.
5. Whenever the primary crashes, the service goes on, with no input lost or delivered twice.
6. The clock that tasks read never goes backward, even across a takeover.
