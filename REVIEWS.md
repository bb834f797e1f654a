# Reviews

## 2027-01-07, at 7795ff8
All of this was seen in the built program, mostly with a shell script as the fetch command.

### Bugs, worst first
**1. A crash loses a restored link's check, so a dead link stays off the report for a day.**
- Input: in one run, with `--retry 40s`, send the first line below, while the link answers 200. Three
  seconds later send the second. Three seconds after that, make the link answer 404, and send the third.
  Wait 30 seconds, `kill -9` the worker, and run it again with no input.

      {"client":"ann","page":"https://s.example/","html":"<a href=https://social.example/ann>"}
      {"client":"ann","dismiss":"https://social.example/ann"}
      {"client":"ann","restore":"https://social.example/ann"}

- Right: the second run checks the link, and lists it as broken. The ticket treats a restored link as
  just added, and NOTES.md says that the checks a crash loses "are made again". That's what happens to a
  link that really is new, and to this one if the worker is stopped by SIGTERM.
- Got: the first run saw one 404. The second made no request, exited with 0, and left "Nothing to fix so
  far". The restore itself was kept: a later `"recheck":"all"` answered `"failing":1`.

**2. The worker waits out a host's pause, of up to an hour, for a link that's been dismissed.**
- Input: the link above answers 429 with `Retry-After: 3600`. With `--retry 100ms`, send the page, and
  stop the worker by SIGTERM a second later. Run it again with just the `dismiss` line as its input.
- Right: it exits within seconds. README.md says that it finishes the checks that are due or owed, and a
  dismissed link has none. A host that turns robots away is just what one dismisses.
- Got: it was still running, and so holding the folder, when I killed it after 150 seconds. It had made no
  request. With `Retry-After: 40`, and the `dismiss` and the end of input in the first run, it exited 39
  seconds later, also with no request. Taking the link off its page gives the same wait.

**3. A link with a bare `%` in its path is checked at an address that no visitor asks for.**
- Input: a page has `<a href="/100%.html">`, and its server answers 400 to `/100%.html`, as common servers
  do to a bad escape, and 200 to `/100%25.html`. I used fetch-with-curl and a local server.
- Right: it's listed, as broken or as not a valid address. A browser sends that `%` unchanged
  (`stet doc url.repair` says so too), so every visitor gets the error. NOTES.md has no such merge.
- Got: the link was on no report. The worker asks for `/100%25.html`, and for `/50% off.pdf` it asks for
  `/50%25%20off.pdf`.

**4. A link's anchor can change its address, so that a change or a recheck misses it.**
- Input: a page has `<a href="/d?t=a|b#café">` and `<a href="/d?t=a|b#plain">`, and both work. Then
  `https://s.example/d?t=a|b` loses both anchors, and is sent as a page, and then as a `recheck`.
- Right: the two share a request, both are listed as broken, and the answer has `"failing":2`. README.md
  says that a link leads to its own address, ignoring anchors.
- Got: the first was fetched separately, as `/d?t=a%7Cb`. Only `#plain` was listed, and the answer had
  `"failing":1`.

### Known gaps, for the owner to decide
README.md or NOTES.md names each of these. I tried them, and each could hurt a user.
- **A deleted page can go unnoticed for a day.** Dismiss a link while its check is under way, delete its
  page, and restore it. The earlier 200 counted, and there was no second request. Should a restore always
  earn a fresh check?
- **Without `--probe`, our own trouble gets good links called broken.** Being offline did (exit code 6),
  and so did a fetch command that always exits with 1, as a script does when it crashes. Should the worker
  warn when it has no probe?
- **An anchor that a script adds is called broken.** `#install` was, on a page that has only
  `id="user-content-install"`, which is how GitHub serves a README. Should it go under "Check by hand"?
- **An href under "Not valid addresses" can't be dismissed,** so a deliberate `file:` link stays for ever.
- **A dead image that's only in `srcset` is never checked or reported.**

### Tried, and found right
- 400 random streams of edits, deletions, dismissals, restores and rechecks, for two clients over three
  runs each, half with a probe. The final reports matched a model's, and each recheck got one answer.
- 45 odd addresses, and dismissing each listed one as the report spells it. Links and anchors after inline
  SVG, scripts and comments. Anchors in 15 encodings. Bad lines among good ones, and extreme options.
- One pace for a host's several spellings, odd Retry-After values, a kill during a request, a fetch command
  that's missing or reads its input, and saved files that are cut short or are links out of the folder.
- A 150 MB line (2 s), 40,000 hosts (18 s), 40,000 anchors on one page (one request), and real curl with a
  30 MB page, a redirect and a server that hangs.
