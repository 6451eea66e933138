# Notes

## Open questions
- **Should a contradiction stop the whole run?** The spec says both that relations are always
  honored and that contradictory ones are reported. Today the graves on a circle of relations are
  left unplaced, the circle is reported, the rest are ordered, and the exit code is 1. So no printed
  sequence breaks any relation, and the program never guesses which one is the mistake.
- **What counts as plausible, and as barely supported?** The spec gives no figures. Today a range
  holds the middle 90% of the resamples. Two neighbors are barely supported if under 75% of the
  resamples keep their order, and so is a direction that under 75% agree with.

## Rules that must always hold
1. Every grave appears exactly once, either in a sequence or among the unplaced.
2. A grave that we know to be earlier than another is never printed after it.
3. Every relation that contradicts others is reported, and no other relation is blamed.
4. Graves with no chain of shared styles or known relations between them are never in one sequence.
5. An order that the evidence doesn't give is never shown as firm.
6. The same survey and options always give the same report.
