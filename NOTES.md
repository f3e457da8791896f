# Notes

## Open questions
- Does "no route supplies a value" count routes that the flags rule out? We count them, so a read
  is never called certain on the strength of a flag. It's still reported, as "may be unset".

## Rules that must always hold
1. A variable that I assign on every route to a read is never reported.
2. An assignment that an exception interrupts doesn't count as made.
3. A read is called certainly wrong only if no route supplies a value.
4. A read that can fail is reported, and the route that I'm shown really leaves the variable unset.
5. My code is compiled, and never run.
6. A file that couldn't be checked never passes as clean.
