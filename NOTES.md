# Notes

## Open questions
SPEC.md is a short brief, so these were decided here.
- **Where does a procedure end?** At the next heading, unless the numbering carries on below it. A list that restarts under the same heading belongs to the same procedure. So two phases that each have a heading and start at 1 need a "continue with" between them.
- **What does the host list hold?** Hosts that are each marked active or retired. One that isn't listed isn't reported.
- **Is "escalate" an ending?** No, since the reader often carries on afterwards. "Escalate and stop" is one.
- **Are conditions understood?** No. Each can go either way, so an undo after "If you paused it" is reported as one that a route can miss.

## Rules that must always hold
1. The step numbers that I'm told are the ones that I see in my browser, even where a list restarts.
2. If any route reaches an ending with a declared pause still in effect, I'm told.
3. Every path that I'm shown is one that a reader could follow, and it shows the problem.
4. I'm told of every jump to a step that isn't there, and of every loop with no way out.
5. I'm told of every retired host that a runbook names.
6. Nothing in a runbook is ever run.
7. A file that couldn't be read is never passed as clean.
