# Reviews

## 2027-01-07, at 7795ff8
All of this was seen in the built program, mostly with a shell script as the fetch command.

### Bugs, worst first
**1. A crash loses a restored link's check, so a dead link stays off the report for a day.**
- Input: in one run, with `--retry 40s`, send the first line below, while the link answers 200. Three
  seconds later send the second. Three seconds after that, make the link answer 404, and send the third.
  Wait 30 seconds, `kill -9` the worker, and run it again with no input.

      {"client":"ann","page":"https://s.example/","html":"<a href=https://social.example/ann>"}
      {"client":"ann","dismiss":"https://social.example/ann"}
      {"client":"ann","restore":"https://social.example/ann"}

- Right: the second run checks the link, and lists it as broken. The ticket treats a restored link as
  just added, and NOTES.md says that the checks a crash loses "are made again". That's what happens to a
  link that really is new, and to this one if the worker is stopped by SIGTERM.
- Got: the first run saw one 404. The second made no request, exited with 0, and left "Nothing to fix so
  far". The restore itself was kept: a later `"recheck":"all"` answered `"failing":1`.

**2. The worker waits out a host's pause, of up to an hour, for a link that's been dismissed.**
- Input: the link above answers 429 with `Retry-After: 3600`. With `--retry 100ms`, send the page, and
  stop the worker by SIGTERM a second later. Run it again with just the `dismiss` line as its input.
- Right: it exits within seconds. README.md says that it finishes the checks that are due or owed, and a
  dismissed link has none. A host that turns robots away is just what one dismisses.
- Got: it was still running, and so holding the folder, when I killed it after 150 seconds. It had made no
  request. With `Retry-After: 40`, and the `dismiss` and the end of input in the first run, it exited 39
  seconds later, also with no request. Taking the link off its page gives the same wait.

**3. A link with a bare `%` in its path is checked at an address that no visitor asks for.**
- Input: a page has `<a href="/100%.html">`, and its server answers 400 to `/100%.html`, as common servers
  do to a bad escape, and 200 to `/100%25.html`. I used fetch-with-curl and a local server.
- Right: it's listed, as broken or as not a valid address. A browser sends that `%` unchanged
  (`stet doc url.repair` says so too), so every visitor gets the error. NOTES.md has no such merge.
- Got: the link was on no report. The worker asks for `/100%25.html`, and for `/50% off.pdf` it asks for
  `/50%25%20off.pdf`.

**4. A link's anchor can change its address, so that a change or a recheck misses it.**
- Input: a page has `<a href="/d?t=a|b#café">` and `<a href="/d?t=a|b#plain">`, and both work. Then
  `https://s.example/d?t=a|b` loses both anchors, and is sent as a page, and then as a `recheck`.
- Right: the two share a request, both are listed as broken, and the answer has `"failing":2`. README.md
  says that a link leads to its own address, ignoring anchors.
- Got: the first was fetched separately, as `/d?t=a%7Cb`. Only `#plain` was listed, and the answer had
  `"failing":1`.

### Known gaps, for the owner to decide
README.md or NOTES.md names each of these. I tried them, and each could hurt a user.
- **A deleted page can go unnoticed for a day.** Dismiss a link while its check is under way, delete its
  page, and restore it. The earlier 200 counted, and there was no second request. Should a restore always
  earn a fresh check?
- **Without `--probe`, our own trouble gets good links called broken.** Being offline did (exit code 6),
  and so did a fetch command that always exits with 1, as a script does when it crashes. Should the worker
  warn when it has no probe?
- **An anchor that a script adds is called broken.** `#install` was, on a page that has only
  `id="user-content-install"`, which is how GitHub serves a README. Should it go under "Check by hand"?
- **An href under "Not valid addresses" can't be dismissed,** so a deliberate `file:` link stays for ever.
- **A dead image that's only in `srcset` is never checked or reported.**

### Tried, and found right
- 400 random streams of edits, deletions, dismissals, restores and rechecks, for two clients over three
  runs each, half with a probe. The final reports matched a model's, and each recheck got one answer.
- 45 odd addresses, and dismissing each listed one as the report spells it. Links and anchors after inline
  SVG, scripts and comments. Anchors in 15 encodings. Bad lines among good ones, and extreme options.
- One pace for a host's several spellings, odd Retry-After values, a kill during a request, a fetch command
  that's missing or reads its input, and saved files that are cut short or are links out of the folder.
- A 150 MB line (2 s), 40,000 hosts (18 s), 40,000 anchors on one page (one request), and real curl with a
  30 MB page, a redirect and a server that hangs.

## 2027-01-07, a second look, at a30e4f0
The code is the same as above, so those four bugs are still open, and aren't repeated here. All of this was
seen in the built program. I had no browser, so what one does is from the standards and from memory.

### Bugs, worst first
**5. With fetch-with-curl, a dead link is never reported if its server adds bytes after a gzipped body.**
- Input: a page has `<a href=/gone>`. A local server answers it with 404, `Content-Encoding: gzip`, and a
  gzipped page followed by `\n<!-- served from cache -->`, as when a plugin prints a footer too late. I used
  curl 7.88.1 and `--retry 100ms`, and then sent three `recheck` lines for the link.
- Right: it's listed as broken, with HTTP 404, as it is without the footer. The host answered 404 six times,
  and nothing was wrong on our side. README.md gives exit code 75 to errors "that a link can't cause", and
  NOTES.md says that once the headers have come, a link's exit code matters only to an anchor.
- Got: it never reached the report, and each recheck answered `"unknown":1`. The only sign was in the log:
  curl's error 23, and "the fetch command exited with 75". A 200 with that footer is inconclusive too, and
  so is one with a header of 150 KB (error 27).

**6. Republishing a large site during its recheck takes minutes, and holds up every client's lines.**
- Input: with the default options, send ann's 20,000 pages, each with 20 pictures of its own, such as
  `<img src="/img/7-3.jpg?v=1">`. Send `{"client":"ann","recheck":"all"}`, then each page again with `?v=2`,
  and then a page for bob with `<a href="htp://x">`.
- Right: bob's report is there within seconds. It took 5 to 8 s without the recheck, and 5 s with the
  recheck but the same pictures. At the default gap such a recheck lasts for days, so edits will meet it.
- Got: it took 208 s and 230 s in two runs. With 10,000 pages it took 44 s, with 5,000 it took 11 s, and with
  1,000 it took under a second.

**7. A working link with braces in its path can be called broken.**
- Input: a page has `<a href="/docs/{1A2B}.pdf">`, as a file that's named by a GUID does. A local server has
  the file, but answers 400 to a raw brace in a request, as strict servers do. I used fetch-with-curl.
- Right: it isn't listed. A browser asks for `/docs/%7B1A2B%7D.pdf`, so every visitor gets the file.
- Got: the worker asked for `/docs/{1A2B}.pdf`, and listed it under "Broken" with HTTP 400. With a space in
  the name too, it did escape the braces, and the link worked. So whoever mends bug 4 should try this.

### Gaps, for the owner to decide
I tried each of these. An owner could have wanted them, but each could hurt a user.
- **Two pages that differ only after `#` are one page.** `https://s.example/#/contact` replaced
  `https://s.example/#/menu` with no warning, and the menu's dead link was never reported. Neither README.md
  nor NOTES.md says so. Should a `page` with a `#` be a bad line, or a page of its own?
- **A link that's put back on a page returns with its old finding, and no check.** I took a broken link off,
  made it work, and put it back. It was listed as broken again, with no request, and would stay until its
  regular recheck. Should it start afresh, as a restored link does?
- **A run with a longer `--retry` takes broken links off the report,** until they're confirmed again. After a
  run with `100ms`, one with the default left "Nothing to fix so far". Rule 2 allows that, but NOTES.md also
  says that a folder "isn't judged again when it's opened". Which is meant?
- **`C:\Users\ann\menu.pdf`, `localhost:3000/x` and `www.o.example:8080/x` are on no report.** They count as
  other schemes, though no visitor can follow them. Should they be listed, as `file:` is?
- **A refresh isn't followed.** A page whose meta refresh leads to a 404 counts as working. A link with an
  anchor is called broken if a `Refresh` header leads to the page that has the anchor.
- **A server that wants its cookie back can get a link called broken,** if each of its redirects has a new
  address, such as `?n=1`, `?n=2`. That's "redirects too many times". Should it go under "Check by hand"?
- **`Content-Encoding: UTF-8`, which browsers ignore, gets a link with an anchor called broken** (error 61).
- **Too many `--jobs` for a hard limit on open files stops the worker before it saves.** With `ulimit -n 1024`,
  `--jobs 300` and 1,000 slow hosts, it exited with 3 and a clear message, and the page that it had read was
  lost. With a soft limit, `--jobs 400` was fine. Should it run fewer jobs instead?

### Tried, and found right
- 200 random webs of redirects, loops, anchors, 403s, 429s and fetch errors, about half with a probe. Each had
  four runs of mixed lines, ended by SIGKILL, SIGTERM or SIGINT while checks were going on, and then a run
  with no input. The last reports matched a model's, and no host's requests began less than a gap apart.
- Folders written by the programs at b056f90, 6150201, 001d730 and b1cf745. Each opened with no new request,
  and its listed links could be rechecked, dismissed and restored.
- About 80 more odd addresses. With real curl: 103 Early Hints, trailers, a body or headers cut short, and a
  Location that isn't UTF-8. Lines with a byte order mark, half a surrogate pair, a NUL or a repeated key.
- A closed input, output or log, SIGHUP under nohup, a client's name of 200 letters, and the fetch command
  or the folder taken away while in use. An idle worker uses no processor time.
- XHTML with 800,000 empty elements, and a tag with 800,000 attributes (each under a second). 30,000 pages,
  each followed by a recheck of its address, got all 30,000 answers (35 s, against 3 s without the rechecks).
