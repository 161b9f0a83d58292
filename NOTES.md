# Notes

## Open questions
- **Who shares a matrix?** The spec speaks of teams, but of no roles or invitations. A matrix belongs
  to the account that stored it, and only that account and its runners can use it.
- **Must an exclusion name every axis?** Here it needn't. It drops every job that has all of the
  values that it names.
- **Does `docs/**` match the path `docs`?** Here it does, since "any number" of segments includes
  none, and running a job too many is safer than skipping one.
- **What does `**` mean inside a segment, as in `**.md`?** The spec only gives it whole segments, so
  such a pattern is refused. Write `**/*.md`.

## Rules that must always hold
1. A job runs only if each of its values has no filter, or a filter that matches a changed path.
2. No job that a commit needs is skipped: one that passes rule 1 and isn't excluded is in the answer.
3. A single star never matches across a slash, and a double star matches any number of whole
   segments.
4. An excluded combination never runs, whatever its filters match.
5. An answer lists each job once, in a fixed order.
6. Once I've edited a matrix, nobody is given an answer from before my edit.
7. Nobody else can see or change my matrices, and a runner's key can only ask which jobs to run.
