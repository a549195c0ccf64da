# Notes

## Rules that must always hold
The program falls short of these only where README.md gives a limit. Those limits apply to the other rules too.

1. The step numbers that I'm told are the ones that I see in my browser, even where a list restarts.
2. If any route reaches an ending with a declared pause still in effect, I'm told. That's so:
   - wherever in the command I put an option that the pair writes with `=`
   - if the pause is in a cited footnote
   - if it's followed by an undo for a different blank, however many words the blanks have
   - if I put "only" before the "if" of the stop
   - at a stop in any phase, and at the end of the last, unless the numbering carries on under the next heading
   - however many repeats the runbook has, unless the run is refused, which never passes as clean
3. Every path that I'm shown is one that a reader could follow, and it shows the problem, unless I'm warned of too many skips.
4. I'm told of every jump to a step that isn't there, and of every loop with no way out, though a loop may be missed if I'm warned of too many skips.
5. I'm told of every retired host that a runbook names, even in a footnote.
6. Nothing in a runbook is ever run.
7. A file that couldn't be read is never passed as clean.
8. Writing or exporting the same runbook in another way doesn't change what I'm told:
   - Typed steps get the same problems as the same steps in a numbered list, apart from wrong numbers and sections that may be passed over.
   - A title followed by a step gets the same problems as that step "of" the title, if the title has the step, is a link, or follows "see" or a phrase that jumps, skips or repeats.
   - Adding `-n prod` or `--timeout 60s` to a command in code, where it is the only option that the pair doesn't name, never changes what a one-word placeholder stands for, so long as the placeholder's word is there.
   - A code block's line numbers, marked as README.md says, never change a report.
   - Adding navigation to pages never changes which pauses in their steps are reported.
9. A folder gets the same report and exit code as naming its pages in that order would, and no problem is reported twice because its runbook was reached twice.

## Other rules
Steps
- A procedure ends at the next heading, unless the numbering carries on below it or it's an opening section. A list that restarts under the same heading belongs to the same procedure.
- Numbers follow `start`, `value`, `reversed` and `type`, and a hidden item takes none.
- A heading that isn't a step is only searched for hosts, and for footnotes that it cites. It's no instruction and no condition.
- A runbook with no steps gets a warning, and it's an error if none has any.
- Text that's hidden or struck out isn't read, unless the page's CSS alone may show it, as for a wide window or a tab that needs no script. A struck-out item still has its number.

Sections with no steps
- A heading with subsections has opening sections as a page does. Any other section with no steps is an ending, unless it introduces a deeper one, the numbering carries on, or it's a phase or in one.
- A heading with no steps of its own is the introduction to the one below it. Text before, between and after a procedure's lists is read in its place.
- A reader who starts at an opening section goes on to the first steps too, and so does one who's sent to the text above it. One who's sent to an anchor in it ends there, unless they were reading it already.
- A page or a heading with no steps below it has no opening sections. A phase is never one, even if it has no steps (rule 2).

Endings
- An ending that's followed by "if" or "when" is the same with "only" just before its phrase, or just before that word. The report quotes the phrase without "only". "Stop only the replica if it is down" and "Only stop the cache if it is full" aren't endings.
- "Skip the remaining steps", "skip the rest", "skip the rest of the steps" and "skip the rest of the procedure" are endings, each as a whole clause. "Skip the rest of the output" isn't one.
- "Only if it fails stop" and "Only if not, stop" are read as they are without "only".

Naming a step
- "Step 2" means the reader's own list, or one that it's inside. Failing that, it means another list of the same procedure. "Above" and "below" narrow it down.
- `#4`, `(4)` and `Step4` name a step only straight after a phrase that jumps, skips or repeats, or in a list or range that starts there. They don't in "the #4 channel", "retry (4) times", "look at run #4", a `#4` that links to another site, or the start of a heading's title. `[4]` is read as `(4)`.
- "Step 3 or 4" is a choice, and both are followed. "Go to steps 3 and 4" goes to step 3.
- A step that's only mentioned, as in "the id from step 7", has to exist too. "One step a time" names no step.

Titles
- A heading's title followed by ", step 2", " step 2", " (step 2)" or " at step 2" means "step 2 of" that title. But if it lacks one of the steps, and all of them would be found if no heading had that title, they mean the steps so found. That doesn't apply to "Phase 2, step 3", or where the title is a link, or comes straight after "see" or a phrase that jumps, skips or repeats.
- A title may come before a step wherever "step 2 of" it could stand, as in "repeat Cleanup, steps 1-3", "see Rollback (step 2)" or "Phase 2, step 3". The step isn't that title's if it has one of its own, or if its parentheses hold more.
- Steps that a title lacks, and that are found without it, are read wholly as if it were no title. So "Otherwise verify step 3" then sends nobody to step 3, and "skip step 2 and verify step 3" doesn't skip it. A range names its first and its last step.
- A phase's whole title keeps its steps, as "Phase 2" does. In "see the Rollback section, step 3", the title counts as coming straight after "see".
- Any words will do for a title if they're a link to a heading or a page. A link to another site will only after a phrase that jumps, or if it says runbook, playbook or procedure.
- A title that isn't there is a dead end only after a phrase that jumps, skips or repeats, and only if it comes after a step's number and "of". After a phrase that jumps, it's also one if it ends in "procedure". So "continue with Rollback", "go to Rollback, step 2" and "go to the Rollback section" aren't dead ends, since they can't be told from "go to Grafana". One with the word "runbook" in it is another document, though "step 3 of the runbook" means this one.

Skips, repeats and loops
- While steps are being repeated, a "repeat" among them is followed too, unless it's one that the reader is already carrying out. A reader who's sent out of them, or to a heading, doesn't come back. One who skips past the last of them does.
- A skip is always optional, and a reader remembers it for the rest of their route. Someone who leaves a step by a jump or a repeat knows of a skip that comes later in that step. Otherwise words that they haven't come to count only if those are outside the steps, in the steps to be skipped, or in the step that those are part of.
- In an ambiguous range, each step that could be the first goes with the nearest one that could be the last, below it if possible.
- A loop with no way out is reported once, and only if a route gets into it. One that can be left only by a dead end is reported only as that dead end.

Code blocks
- A `<div>` or a `<p>` in code is a line of its own, unless the page's CSS displays it inline. So is any element that it displays as a block, and flex, grid and a table's parts count as blocks. Mere space between two such lines isn't a blank line, so a `\` carries on past it.
- An element with a line number's class is passed over in any code, and outside code if it's a block or a table's cell, as a column of numbers is. Among words of prose it's read. A link can still lead to its id.

Typed steps
- A heading's "Step 3" may be in any case, and that step lasts until the next heading of its level or higher. A paragraph's marker has to have a space or the end after it, and that step lasts until the next such step, or any heading. A line is one after a `<br>`.
- A typed step is read as a list's item with the same number and words would be, so a heading's words are instructions. A link to it, or a jump to its heading's title, leads to it. The numbered lists inside it are its substeps, and so are the typed steps inside a heading step.
- The paragraphs "Step 3 takes a while" and "1.5 GB" aren't steps, and nor is a contents entry.
- A typed number has to follow the previous step at its level in its procedure, which may be a list's item. A wrong number doesn't restart the steps, and the reader goes on in page order.
- A "Step 3.1" that isn't inside a step 3 keeps the number 3.1, is read in its place, and can be jumped to from anywhere in its runbook. As the first of its level it isn't a wrong number, even inside step 2.
- A paragraph or a line that's wholly a link is a contents entry. A heading is one only if the link goes further down the page.
- A heading step's link to itself, or from its number back up the page, isn't a route, and a sign such as ¶ isn't one of its words.
- Only a heading step has a title to jump to. "Step 2 of" that title is its substep, but a link to it is read as a link to a list's item is.
- A code block just after a list inside a typed step belongs to the typed step, unless the list's last sentence isn't finished.

Phases
- A phase lasts as a heading step does. It doesn't lead to a phase if a higher heading comes between. If it leads to none and the numbering doesn't carry on, its end is an ending, so a "Rollback" section stays apart. But the last phase inside another phase or a step leads on to the rest of that.
- If the numbering carries on under the heading after the last phase, so does the reader, as between any two such sections. That heading may be a phase that it wouldn't otherwise lead to, or one with no steps that introduces the next. If it's inside a phase, it may be passed over all the same.
- The last phase inside another phase or a step is an ending only if a phase that it doesn't lead to comes next at its level, and then however they're numbered.
- A "Step 1" heading doesn't end a phase whose heading has the same level. It's in the phase, as a list's item would be (rule 8).
- A section between two phases may be followed or passed over, if the numbering goes through it.
- "The next step" doesn't reach into the next phase, unless the numbering carries on.
- In a runbook that has phases, "Phase 2" names that heading, as in "step 3 of Phase 2". After a phrase that jumps, skips or repeats, one that isn't there is a dead end whichever of the three words it has. So "run stage 2" is one among headings that say "Phase".
- Two phases with the same word and number are ambiguous, unless the whole title is given, or a heading above as in "Phase 2 of Rollback".
- Phases can be listed as steps can, as in "skip Phases 2 and 3". A reader who's told to skip the phase that they're in may leave out all of it, or the rest of it.

Links
- A link to a place in the runbooks is a route that the reader may take, unless its path starts with `/` or has a colon. It isn't one if it's in navigation or parentheses, after a word such as "from" or "in", or before "for details".
- Being sent to a page that isn't being checked is an ending. A link to another site counts only after "continue with" or the like, or if it says runbook, playbook or procedure.
- A link to any of the names by which a runbook was reached leads to it.
- GitHub's anchor just after the heading of a step or a phase, or between a heading and its first subsection, belongs to that heading.
- Outside the steps, a link back up the page isn't a route, unless it names a step, or a phrase sends the reader to a phase by its number.
- A link that names several steps, as in "steps 2-4", should go to the first. The others are looked for near it.
- A link that names a step, but goes to the top of its own page or to the very end of a page, means the step with that number.

Navigation
- The steps that it names needn't exist. A footnote that it cites gives no undo, stop or route, but footnotes that are in it are read as they are elsewhere.
- It ends no sentence, condition or step, unless the page's tags do, and a procedure's ending is at the last words above it. An item of a numbered list that's navigation still takes its number.
- A link to a place in it leads to the text that comes after it.

Footnotes
- They aren't steps, and links to and from them aren't routes. One that's never cited is only searched for hosts.
- The class may be on the list itself, and the list may have bullets. A list inside a footnote is part of it.
- Any link to a footnote cites it, even from a heading, another footnote or another runbook. A problem in it is reported in each step that cites it, at the footnote's own line if that's in the same file.
- A footnote comes under the condition of the sentence that cites it, and its own sentences don't end that one. One that starts with a bare condition, such as "Only if needed.", puts that on the clause that cites it, unless it's cited after the period.
- An undo in a footnote doesn't count. A stop, or a phrase such as "go to step 4", is followed even if the step is a link. Other links in it only have to lead somewhere.

Conditions
- A condition covers the rest of its sentence, a code block after it, a sentence that starts with "Then", and a list that it leads into, by a colon or by words such as "the following". It also covers the rest of its paragraph as far as a jump, a stop or an "otherwise".
- A condition with no instruction of its own, such as ", but only if it's up" or ", unless db2 or db3 is down", is on all that its sentence has asked for so far. If that's both a pause and its undo, a reader may run the pause alone.
- One that has its own instruction, after a comma, a colon or "then", leaves what came before it certain. "But only if", "but not if" and "unless" straight after a comma are never taken to have one.
- "Optional." by itself is a condition, as "Optional:" is. A sentence that only ends in "optional" has no say over the next one.
- A jump with "when", "until" or "can" may or may not be taken. So may the text of a table's row, though not always a list or a code block in it, and a bullet that jumps or stops.

Pauses
- One undo ends a pause however often it was run.
- A report quotes a command from its first word through the last one that the pair uses. A blank is compared and quoted whole, without its quotation marks.
- An undo doesn't count in parentheses, a shell comment, a line that starts with `--` or a dry run, after `||`, after `echo` on the same line, inside a shell's `if` or `case`, in a sentence that has "later", after "to undo", or after words such as "will", "avoid" and "remember" in its own clause. Nor does it in a code block or a list that's brought in by "Do not run:", "You can undo it with:" or the like. A pause counts in all of those, unless it's simply forbidden, as in "Never run".
- Each half of a pair is read by itself, so an option that one names doesn't count in the other.
- The rules for options are the same for a pause and for an undo. The value of one that the pair writes with `=` never stands for another word of the pair.
- Outside code, a placeholder takes the first word that fits, even if it follows an option. So does a last `{name...}`, which in code takes the later words too.
- A redirection or a shell comment after a command supplies no placeholder's word, even for a last `{name...}`. So `systemctl stop api < /dev/null` stops only api. The exception is a redirection that the pair has too, as in `echo 0 > {file}`.
- A pause is reported once for each ending, with a shortest path. A route that sticks at a dead end is reported only as a dead end.
- A command that fits both a pause and its undo is the pause. Pauses that differ only in where their `=` options are written are the same pause.
- A pause that's listed twice has to have the same case and the same names for its placeholders, or it's two pauses.
- A word that starts with a dash is an option's value only if it's a number, or if the pair spells it out, as in `--signal=-STOP`. `--` has no value.
- In prose, an option that the pair writes with `=` is looked for up to the next punctuation, or to where the program is named again.
- `<node>`, `<node name>`, `a->b` and `'lag>5'` aren't redirections. A `>` that's written as one, as in `<list >log` or `<list 2> log`, closes a blank only if no file could follow it. So `<node 2>` is a blank at the end of a command or before an option, and `<old node 2>` is one before any space.
- A blank is also one word in the middle of a word, as in `pool/<old node>`, and as an option's value or a redirection's file. A run of spaces in it counts as one, but `{{node}}` isn't `{{ node }}`.
- A stretch is read word by word only if the pair can't be fitted otherwise, and it holds a word that the pair spells out. In prose, `[--force]` is the option, and `node1[2]` is node1.

Hosts
- A retired db1.example.com reports db1.example.com.au, unless that's listed as active.
- An IP address has no short names, and isn't one.
- Listing `cache` by itself reports `cache.log`.
- A host's name is found across markup and invisible characters, after `-h` as in `mysql -hdb1`, beside `...` or `--`, behind `%` escapes, at either end of a range of IP addresses, and in a link that has no words. What follows the `#` of a link counts only if it has a `/` or an `=`. A picture's or a frame's `src` is read as a link's address is, unless it's a `data:` one.

Files
- A runbook has to be UTF-8, or declare its encoding.
- A folder below the named one that can't be listed is a file that can't be read.
