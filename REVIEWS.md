# Reviews

## 2027-01-08, at 6f5f7b7
I read the code, and ran the built program on about 170 small inputs:
- Folders that are named twice, nested, hidden, empty or reached through links, with odd names, twin
  pages, and pages that are empty, cut short or badly encoded.
- Many spellings of a link to a folder, and exports with sidebars, breadcrumbs and footers.
- "Verify" after the last phase, with skips, repeats, typed steps and other heading levels.
- Wordings of jumps and stops, and markup round commands and hosts.

I also ran exports of up to 1,000 pages. Nothing panicked. Pages were found, ordered and named as the
ticket says, and no problem was reported twice because its runbook was reached twice.

Below, MUTE and UNMUTE stand for `Run <code>alertctl mute orders</code>.` and its undo. The pairs have
`alertctl mute {service} => alertctl unmute {service}`, and the hosts have `db1.example.com retired`.

### Bugs, worst first

**1. Line numbers in a code block hide its pauses and hosts.** The first line here is marked up as
Pygments does it with `linenos="inline"`.

    <ol><li>Run:<pre><span class="linenos">1</span>alertctl mute orders
    <span class="linenos">2</span>db1.example.com</pre></li><li>Look.</li></ol>

- Right: a pause and a retired host, as it reports without the numbers (NOTES.md, rules 2 and 5).
  None of README.md's known limits covers this.
- Seen: `0 problems in 2 steps`, exit 0, no warning. CSS that pads the numbers makes no difference.
- A pause is also missed where the page's own CSS makes the lines, as with `.line{display:block}` and
  `<pre><span class="line">cd /srv</span><span class="line">alertctl mute orders</span></pre>`.

**2. A link to a page that opens with "Overview" never gets to its steps.** Check these together:

    a.html: <h1>A</h1><ol><li>Look.</li><li>Continue with <a href="b.html">B</a>.</li></ol>
    b.html: <h1>B</h1><h2>Overview</h2><p>Words.</p>
            <h2>Steps</h2><ol><li>Look.</li><li>Continue with <a href="a.html">A</a>.</li></ol>

- Right: a loop with no way out (rule 4), as it reports without the overview. A reader who's sent to
  B does B's steps, and NOTES.md says that a heading with no steps introduces the one below it.
- Seen: `0 problems in 4 steps`, exit 0.
- Sound runbooks are reported too. With MUTE as A's step 1 and UNMUTE as B's only step, it's "still in
  effect at the ending in Overview". The same goes for "Continue with Rollback" inside one page, and
  for MUTE in a paragraph under "Before you start", with UNMUTE under "Steps".
- A test in src/outline.tests keeps a heading apart from the one beside it on purpose. But neither
  README.md nor NOTES.md says that a route ends there.

**3. A relative link with a colon in its path isn't followed.** Wikis name pages that way. Check `docs`:

    docs/f/index.html: <ol><li>MUTE</li>
      <li>If it fails, go to <a href="../Ops:Rollback/">the rollback</a>.</li><li>UNMUTE</li></ol>
    docs/Ops:Rollback/index.html: <h1>Rollback</h1><ol><li>Demote.</li></ol>

- Right: still paused at the ending in Rollback (the ticket's rule 5), as it reports for
  `../Ops%3ARollback/`. A browser follows both.
- Seen: `0 problems in 4 steps`, exit 0.
- `go to step 9 of <a href="./ops:b.html">B</a>` passes too, though that page is checked and has one step.

**4. A report puts the ending at a step that its path never gets to.**

    <h2>Phase 1</h2><ol><li>MUTE</li></ol>
    <h2>Phase 2</h2><ol start="2"><li>Promote.</li></ol>
    <h3>Verify</h3><ol start="3"><li>UNMUTE</li></ol>

- Right: either no problem (see the question on "Verify" below), or an ending at step 2, where the
  path ends. No reader ends at step 3 with the pause in effect, since that step is the undo.
- Seen: `still in effect at the ending in Phase 1, step 3`, then
  `path: Phase 1: 1 → "alertctl mute orders" → 2 → end`, and `misses: … in Phase 1, step 3`.

**5. A large export with a sidebar takes nearly two minutes.** Each `docs/pN/index.html` has a `<nav>`
list of links to every page, and then ten steps that mute and unmute a service of its own.

- Right: seconds. It has 10,000 steps, and no route has a pause in effect outside its own page.
- Seen: 3 s for 300 pages, 24 s for 600, and 106 s and 1.8 GB for 1,000, each with no problems.
  If all 1,000 mute the same service, it's 18 s.

### For the owner to decide
Each of these follows README.md or NOTES.md, but could hurt a user. I saw them all.

- **Should a site's navigation be a route?** Nearly every export has some.
  - A mutes and continues with B, which unmutes. If B starts with `<nav><a href="../">Home</a></nav>`,
    checking the folder reports the pause "at the ending in Home". Checking just A and B doesn't.
  - With a sidebar below the steps of 300 pages, one missing undo is reported 300 times.
  - `<footer><a href="../b/">Continue to B</a></footer>` is taken for an order. So a page that never
    unmutes passes as clean if B happens to.
  - A breadcrumb that's an `<ol>` is a procedure, and a link to its page ends there.
- **Should "Verify" be passed over when its numbering carries on?** It may be if its heading is deeper
  than the last phase's, as in bug 4, or if it and the phases are all inside a "Part 1". An undo there
  is then reported as missed, though the ticket says that it counts.
- **Should a "go to" link that isn't followed get a warning?** In bug 3's first page, each of these
  passes as clean: `R.HTM`, `../rollback/index.html?x=1`, `/rollback/`, a folder whose page is
  `index.htm` or `INDEX.HTML`, and a folder that isn't there. The first two are pages that are being
  checked. So do an address with backslashes and one that depends on `<base href>`, which README.md
  doesn't list.
- **Should "continue with" a page that doesn't exist be a dead end?** It's an ending, even where the
  address is inside the folder that's being checked.
- **Should links in the file system be read otherwise?** A folder that's a symbolic link is passed over
  with no warning, so its faults pass as clean. A page with a hard link in another folder has its links
  read from whichever name sorts first, which hid a pause. A page that's a symbolic link out of the
  folder refuses the run, even if its target is named too, and prints advice about package.stet.
- **Should more wordings be endings or jumps?** After "If it fails,", each of these hid a pause: "do not
  proceed further", "do not continue with this procedure", "stop right here", "stop at once", "stop the
  runbook", "stop…", "⛔ stop", "GOTO 4" and "skip this step and the next".

## 2027-01-08, a second review, at 448cd47
I looked where the review above didn't, and ran the built program on over 300 small inputs:
- Where a condition or a "do not" stands, cases in tables and bullets, and undos in scripts and SQL.
- Ways to name a step of another procedure, and titles with punctuation.
- Numbering under CSS, hidden tabs, tags that are misnested or left open, footnotes, and odd pairs.

I also ran 20,000 pages of random tags and phrases, half of which had steps, and nothing panicked.
Large inputs took under 5 s each: a table of 50,000 rows, 100,000 hosts, 2,000 pairs, 5,000 footnotes,
5,000 procedures, 10,000 CSS rules and a 30 MB picture. There's no browser here, so what I say of one
comes from the HTML standard.

MUTE, UNMUTE and the lists are as above. The pairs also have `STOP SLAVE => START SLAVE` and
`kubectl scale {d} --replicas=0 => kubectl scale {d} --replicas={n}`. "Clean" means `0 problems`,
exit 0 and no warning.

### Bugs, worst first

**1. A condition that comes after an undo is often ignored.**

    <ol><li>MUTE</li>
    <li>Run <code>alertctl unmute orders</code>, but only if the replica is healthy.</li></ol>

- Right: still paused (NOTES.md, rule 2, and "Each condition can go either way"), as it reports without
  the ", but". README.md's table of undos that may not be run has no such case.
- Seen: clean. So it is with these after the command: ", if it is healthy; otherwise page the DBA",
  ", unless db2 or db3 is down", ", if db2 and db3 are healthy" and ", but not if it is down". Yet
  ", unless db2 is down" is reported.
- Sound runbooks are reported too. After "Stop, but only if it fails." or "Go to step 3, but only if
  it fails.", the next step is called unreachable.

**2. "Go to Rollback, step 2" goes to the top of Rollback.** The report itself names steps that way.

    <h2>Failover</h2><ol><li>MUTE</li><li>If it fails, go to Rollback, step 2.</li><li>UNMUTE</li></ol>
    <h2>Rollback</h2><ol><li>UNMUTE</li><li>Demote.</li></ol>

- Right: still paused at the ending in Rollback, as it reports for "go to step 2 of Rollback". The
  reader never does Rollback's step 1.
- Seen: clean. So are "Rollback step 2", "Rollback (step 2)", "continue with Rollback at step 2", and
  "Rollback, step 2" as a link to the heading.
- "Go to Rollback, step 3" is clean too, though there's no such step (rule 4). And if Rollback has five
  steps, "go to Rollback, step 5" gets `"step 5" names a step that isn't there`.

**3. An undo counts although it's forbidden, or is in a comment.**

    <ol><li><pre>STOP SLAVE;</pre></li>
    <li><pre>SHOW SLAVE STATUS; -- do not START SLAVE yet</pre></li></ol>

- Right: still paused. README.md says that an undo counts only where the reader is plainly told to run
  it, and NOTES.md that it doesn't count in an SQL comment, or with words such as "will".
- Seen: clean, and so is `/* START SLAVE; */`. A `--` that starts its line is read rightly.
- After MUTE, each of these steps is clean too, with the undo's command for X:
  - "X must not be run yet." and "X will undo this."
  - "Do not, under any circumstances, run X."
  - "You can't run step 1 of Cleanup yet.", where that step is UNMUTE. "You can't run X yet." is reported.

**4. Two tags closed in the wrong order hide the rest of the page.**

    <h1>F</h1><p>Check:</p><code><pre>uptime</code></pre>
    <ol><li>MUTE</li><li>If it fails, go to step 9.</li><li>UNMUTE</li></ol>

- Right: a dead end (rule 4), as it reports with `</pre></code>`. A browser ends the code there either
  way, and shows the list as ordinary text.
- Seen: clean. Typed steps below such a block aren't counted either.
- `<s><p>Old.</s></p>` above a list hides its pauses and its retired hosts (rules 2 and 5).
- A browser also takes `</br>` for `<br>`. But `<li>Log in to db1.example.com</br>Look.</li>` is clean,
  and `<p>1. a</br>2. b</br>3. c</p>` is one step (rule 1).

**5. A jump to a heading that's there isn't followed, for some titles.**

    <h2>Failover</h2><ol><li>MUTE</li>
    <li>If it fails, continue with Demote, drain and restore.</li><li>UNMUTE</li></ol>
    <h2>Demote, drain and restore</h2><ol><li>Demote.</li></ol>

- Right: still paused, as it reports with the title "Demote and restore". It's a set phrase and the
  heading's exact title.
- Seen: clean. So it is with "2. Rollback" in both places, and with "continue with Rollback" where the
  heading ends in a wiki's "[edit]" link.
- "Go to step 1 of Demote, drain and restore" gets `names a heading that isn't there`.

**6. An undo in one row of a table of cases counts for every row.** After MUTE:

    <li><table><tr><td>Healthy</td><td>Tell the team.<ul><li>UNMUTE</li></ul></td></tr>
    <tr><td>Down</td><td>Page the DBA.</td></tr></table></li>

- Right: still paused, by the "Down" row, as it reports without the `<ul>` or without "Tell the team."
  README.md lists a table of cases as a branch.
- Seen: clean. So is a row whose first cell is the undo in a `<pre>`.

**7. A code block with a `<div>` for each line is misread.** Some highlighters write them so.

    <ol><li><pre><div>kubectl scale api \</div><div> --replicas=0</div></pre></li></ol>

- Right: still paused, as it reports with a plain line break. A browser shows the same two lines.
- Seen: clean. In such a block, an undo also counts in a `#` comment below a command, or between
  `if …; then` and `fi`. With plain line breaks both are reported.

**8. An ordinary sentence is taken for an ending.**

    <ol><li>MUTE</li><li>Confirm that the job has started and finished.</li><li>UNMUTE</li></ol>

- Right: no problems, since nothing tells the reader to stop (rule 3).
- Seen: still paused, with a path that ends `2 → "finished"`, and step 3 is called unreachable. "Note the
  start and end." does the same. A table with the columns "Start" and "End" gets the pause reported.

### For the owner to decide
I saw each of these. They follow README.md or NOTES.md, or those leave them open.

- **Should these undos count?** After a pause, each is clean:
  - in one bullet after "Do one of the following:", or after "Alternatively,"
  - in the substeps of "If it is healthy, turn the alerts back on.", which has no colon
  - in the second sentence of a "Yes:" bullet, or in a list inside a bullet that says only "No"
  - in a second list, under a bold "Rollback" or in `<details><summary>Rollback</summary>`
  - in a here-document that writes `undo.sh`, or in a shell function that's never called
- **Should a tab that a script opens be read?** With `.tab{display:none}.tab.active{display:block}`, or
  `<div role="tabpanel" hidden>`, a pause in the second tab is clean, and with that CSS so are a retired
  host and a dead end. README.md lists hidden text as a limit, but NOTES.md says that a tab is read.
- **Should more ways of naming a procedure be followed?** "Follow the Rollback procedure" hid a pause.
  "Follow the Recovery procedure" and "go to step 1 in Recovery" are clean with no such heading, though
  NOTES.md's rule on a title that isn't there seems to make both dead ends. "Make sure you skip step 3"
  and "skip over step 3" hid a pause too.
- **Should a pair fit more spellings of its pause?** Each of these is clean with no undo at all:
  - `systemctl stop api`, if the pair starts with `sudo` or `/usr/bin/`
  - `iptables -A INPUT -j DROP -s 1.2.3.4`, if the pair has `-s {ip} -j DROP`
  - `ssh db2 "cd /; systemctl stop api"`, with README.md's own pair for ssh
  - `STOP SLAVE\G`
- **Should a pair be able to hold JSON?** In `curl -d '{"enabled":false}' {url}`, the braces are taken
  for a placeholder without a word. The undo with `true` is then reported as a second pause, and any
  other `curl -d` to an address as a pause too.
- **Should a wiki's references be footnotes?** `<ol class="references">` is read as steps. So a sound
  runbook that cites one between a pause and its undo is reported, "at the ending in References".
- **Is the limit on repeats too low?** Twenty steps that each repeat the two above them if they fail are
  refused. README.md's example is of repeats that each take in all the others.
