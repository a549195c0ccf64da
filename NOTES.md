# Notes

## Open questions
SPEC.md is a short brief, so these were decided here.
- **Where does a procedure end?** At the next heading, unless the numbering carries on below it. A list that restarts under the same heading belongs to the same procedure. So two phases that each have a heading and start at 1 need a "continue with" between them.
- **What does the host list hold?** Hosts that are each marked active or retired. One that isn't listed isn't reported.
- **Is "escalate" an ending?** No, since the reader often carries on afterwards. "Escalate and stop" is one.
- **Are conditions understood?** No. Each can go either way, so an undo after "If you paused it" is reported as one that a route can miss.

## Rules that must always hold
1. The step numbers that I'm told are the ones that I see in my browser, even where a list restarts.
2. If any route reaches an ending with a declared pause still in effect, I'm told.
3. Every path that I'm shown is one that a reader could follow, and it shows the problem.
4. I'm told of every jump to a step that isn't there, and of every loop with no way out.
5. I'm told of every retired host that a runbook names.
6. Nothing in a runbook is ever run.
7. A file that couldn't be read is never passed as clean.

## Other rules
Steps
- A heading with no steps of its own is the introduction to the one below it. Text before, between and after a procedure's lists is read in its place.
- Numbers that were typed into paragraphs or headings aren't steps. A runbook with no steps gets a warning, and it's an error if none has any.
- Text that's hidden or struck out isn't read. A struck-out item still has its number.
- "Step 2" means the reader's own list, or one that it's inside. Failing that, it means another list of the same procedure. "Above" and "below" narrow it down.
- A step that's only mentioned, as in "the id from step 7", has to exist too.
- While steps are being repeated, a "repeat" among them does nothing more.

Links
- A link to a place in the runbooks is a route that the reader may take. It isn't one if it's in parentheses, after a word such as "from" or "in", or before "for details".
- Being sent to a page that isn't being checked is an ending. A link to another site counts only after "continue with" or the like, or if it says runbook, playbook or procedure.
- Outside the steps, a link back up the page is taken for navigation, unless it names a step.

Conditions
- A condition covers the rest of its sentence, a code block after it, a sentence that starts with "Then", and a list that it leads into. It also covers the rest of its paragraph as far as a jump or a stop.
- A jump with "when", "until" or "can" may or may not be taken. So may a table's row, and a bullet that jumps or stops.

Pauses and hosts
- Commands are found in prose as well as in code. One undo ends a pause however often it was run.
- An undo doesn't count in parentheses, a shell comment or a dry run, after `||` or a shell's `if`, or with words such as "later", "will", "remember" and "to undo". A pause counts in all of those, unless it's simply forbidden, as in "Never run".
- A pause is reported once for each ending, with a shortest path. A route that sticks at a dead end is reported only as a dead end.
- A short name that's all letters, such as backup for backup.example.com, is reported only if it's listed itself.

Files
- A runbook has to be UTF-8, or declare its encoding. If any file can't be read, nothing is reported.
