# Reviews

## 2027-01-08, at 6f5f7b7
I read the code, and ran the built program on about 170 small inputs:
- Folders that are named twice, nested, hidden, empty or reached through links, with odd names, twin
  pages, and pages that are empty, cut short or badly encoded.
- Many spellings of a link to a folder, and exports with sidebars, breadcrumbs and footers.
- "Verify" after the last phase, with skips, repeats, typed steps and other heading levels.
- Wordings of jumps and stops, and markup round commands and hosts.

I also ran exports of up to 1,000 pages. Nothing panicked. Pages were found, ordered and named as the
ticket says, and no problem was reported twice because its runbook was reached twice.

Below, MUTE and UNMUTE stand for `Run <code>alertctl mute orders</code>.` and its undo. The pairs have
`alertctl mute {service} => alertctl unmute {service}`, and the hosts have `db1.example.com retired`.

### Bugs, worst first

**1. Line numbers in a code block hide its pauses and hosts.** The first line here is marked up as
Pygments does it with `linenos="inline"`.

    <ol><li>Run:<pre><span class="linenos">1</span>alertctl mute orders
    <span class="linenos">2</span>db1.example.com</pre></li><li>Look.</li></ol>

- Right: a pause and a retired host, as it reports without the numbers (NOTES.md, rules 2 and 5).
  None of README.md's known limits covers this.
- Seen: `0 problems in 2 steps`, exit 0, no warning. CSS that pads the numbers makes no difference.
- A pause is also missed where the page's own CSS makes the lines, as with `.line{display:block}` and
  `<pre><span class="line">cd /srv</span><span class="line">alertctl mute orders</span></pre>`.

**2. A link to a page that opens with "Overview" never gets to its steps.** Check these together:

    a.html: <h1>A</h1><ol><li>Look.</li><li>Continue with <a href="b.html">B</a>.</li></ol>
    b.html: <h1>B</h1><h2>Overview</h2><p>Words.</p>
            <h2>Steps</h2><ol><li>Look.</li><li>Continue with <a href="a.html">A</a>.</li></ol>

- Right: a loop with no way out (rule 4), as it reports without the overview. A reader who's sent to
  B does B's steps, and NOTES.md says that a heading with no steps introduces the one below it.
- Seen: `0 problems in 4 steps`, exit 0.
- Sound runbooks are reported too. With MUTE as A's step 1 and UNMUTE as B's only step, it's "still in
  effect at the ending in Overview". The same goes for "Continue with Rollback" inside one page, and
  for MUTE in a paragraph under "Before you start", with UNMUTE under "Steps".
- A test in src/outline.tests keeps a heading apart from the one beside it on purpose. But neither
  README.md nor NOTES.md says that a route ends there.

**3. A relative link with a colon in its path isn't followed.** Wikis name pages that way. Check `docs`:

    docs/f/index.html: <ol><li>MUTE</li>
      <li>If it fails, go to <a href="../Ops:Rollback/">the rollback</a>.</li><li>UNMUTE</li></ol>
    docs/Ops:Rollback/index.html: <h1>Rollback</h1><ol><li>Demote.</li></ol>

- Right: still paused at the ending in Rollback (the ticket's rule 5), as it reports for
  `../Ops%3ARollback/`. A browser follows both.
- Seen: `0 problems in 4 steps`, exit 0.
- `go to step 9 of <a href="./ops:b.html">B</a>` passes too, though that page is checked and has one step.

**4. A report puts the ending at a step that its path never gets to.**

    <h2>Phase 1</h2><ol><li>MUTE</li></ol>
    <h2>Phase 2</h2><ol start="2"><li>Promote.</li></ol>
    <h3>Verify</h3><ol start="3"><li>UNMUTE</li></ol>

- Right: either no problem (see the question on "Verify" below), or an ending at step 2, where the
  path ends. No reader ends at step 3 with the pause in effect, since that step is the undo.
- Seen: `still in effect at the ending in Phase 1, step 3`, then
  `path: Phase 1: 1 → "alertctl mute orders" → 2 → end`, and `misses: … in Phase 1, step 3`.

**5. A large export with a sidebar takes nearly two minutes.** Each `docs/pN/index.html` has a `<nav>`
list of links to every page, and then ten steps that mute and unmute a service of its own.

- Right: seconds. It has 10,000 steps, and no route has a pause in effect outside its own page.
- Seen: 3 s for 300 pages, 24 s for 600, and 106 s and 1.8 GB for 1,000, each with no problems.
  If all 1,000 mute the same service, it's 18 s.

### For the owner to decide
Each of these follows README.md or NOTES.md, but could hurt a user. I saw them all.

- **Should a site's navigation be a route?** Nearly every export has some.
  - A mutes and continues with B, which unmutes. If B starts with `<nav><a href="../">Home</a></nav>`,
    checking the folder reports the pause "at the ending in Home". Checking just A and B doesn't.
  - With a sidebar below the steps of 300 pages, one missing undo is reported 300 times.
  - `<footer><a href="../b/">Continue to B</a></footer>` is taken for an order. So a page that never
    unmutes passes as clean if B happens to.
  - A breadcrumb that's an `<ol>` is a procedure, and a link to its page ends there.
- **Should "Verify" be passed over when its numbering carries on?** It may be if its heading is deeper
  than the last phase's, as in bug 4, or if it and the phases are all inside a "Part 1". An undo there
  is then reported as missed, though the ticket says that it counts.
- **Should a "go to" link that isn't followed get a warning?** In bug 3's first page, each of these
  passes as clean: `R.HTM`, `../rollback/index.html?x=1`, `/rollback/`, a folder whose page is
  `index.htm` or `INDEX.HTML`, and a folder that isn't there. The first two are pages that are being
  checked. So do an address with backslashes and one that depends on `<base href>`, which README.md
  doesn't list.
- **Should "continue with" a page that doesn't exist be a dead end?** It's an ending, even where the
  address is inside the folder that's being checked.
- **Should links in the file system be read otherwise?** A folder that's a symbolic link is passed over
  with no warning, so its faults pass as clean. A page with a hard link in another folder has its links
  read from whichever name sorts first, which hid a pause. A page that's a symbolic link out of the
  folder refuses the run, even if its target is named too, and prints advice about package.stet.
- **Should more wordings be endings or jumps?** After "If it fails,", each of these hid a pause: "do not
  proceed further", "do not continue with this procedure", "stop right here", "stop at once", "stop the
  runbook", "stop…", "⛔ stop", "GOTO 4" and "skip this step and the next".
