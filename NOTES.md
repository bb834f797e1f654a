# Notes

## Rules that must always hold
1. No host gets two requests at once, or a request before its pause is over. That goes for every
   hop of a redirect too, for the probe, and for a link that's hurried, however often.
2. A link is called broken only after the required number of failures in a row, each at least the
   retry delay after the one before, however often it's hurried. Trouble on our own side is never a
   link's failure. With a probe, no fetch error or timeout counts against a link unless the probe
   answered afterward.
3. A client's report lists only links that are still on that client's pages, and only those pages. A
   dismissed link stays off it until it's restored.
4. A link that's broken, moved or to be checked by hand is on the report of every client who has it
   and hasn't dismissed it, under just one heading, with every page that has it.
5. Following redirects always ends, and a loop is reported as a loop.
6. A link is asked for in just one spelling, whatever else it holds, and is checked once for all the
   pages and clients that have it.
7. No answer to a recheck rests on a check whose first request was sent before its line.
8. No check that a hurried link is owed is lost while the link is on a page, even if it's dismissed.
   A crash never keeps a page's change, or a restore, and loses its checks.

## Other rules

### Links and addresses
- Links are the `href` of a, area and link, and the `src` of img, script, iframe, embed, audio, video,
  source and track, unless that `src` is empty or only white space. The first `<base>` applies.
  `srcset`, CSS and meta refreshes aren't read, nor are preconnect, dns-prefetch and pingback links.
- Nothing inside a `<template>` is a link or a base, though an anchor there is found.
- An edited page is always read as HTML, and a fetched one may be XHTML.
- A link to another scheme, such as `mailto:`, is ignored. A redirect to one works, and isn't followed.
- An href that isn't a valid address is listed at once, and can't be dismissed. A redirect to one is a
  failure. These aren't valid, though a browser would mend some:
  - `file:`, or a scheme that's one added, dropped or changed character from http or https, in any
    case. Two swapped letters, as in `htpt:`, are two changes.
  - A shorthand IP address such as 127.1, a control character, or a user's name with a space or an `@`.
- Addresses are merged if they differ only in the case of scheme or host, an international host's
  spelling or invisible characters, a default port or dot segments.
- Addresses are spelled as a browser sends them, in links, redirects, lines, `--probe` and reports alike:
  - An escape stays as it's written, so `/%7b` and `/%7B` are two links. So does a `%` that begins none.
  - A space, a backtick, `"`, `<`, `>` and anything outside ASCII are always escaped, as is a backslash
    in a query.
  - `^`, `{`, `|` and `}` are escaped in a path, and never in a query.
  - In an anchor, those four and `#` are escaped only if the href has a character that's always escaped,
    or the path or the anchor has a `%` that begins no escape. Such a `%` in an anchor is escaped too.
- An anchor is an `id`, or the `name` of an `<a>`. `#top`, `#/…`, `#!…` and `#:~:text=…` always work. So
  does one with `=` before any `:~:`, such as `#t=30`, but `%3D` isn't taken for `=`.
- Anchors aren't checked in a file that isn't HTML, in a page over the read limit, or if the fetch
  command exits and leaves a process behind, which is logged.

### Pacing
- A host is a name, whatever the scheme or port. www.a.example and a.example are two hosts. All
  spellings of an IP address are one.
- Each run waits one gap before its first request.
- Retry-After on a 429 or a 503 pauses the whole host, for an hour at most. A 429 without it pauses
  the host for a minute. Such a pause carries over a restart, but an earlier run's gap doesn't.
- A hurried link and the probe join their host's line at once, behind the requests that are there.
- Links that differ in their anchor or redirect to one place share any request that's still waiting for
  its turn. So do the probe and a link to its address.
- The system's clock is used only for the time that has passed between runs, and for a Retry-After
  date in a response that has no Date header.

### What a check finds
- 2xx and 401 work, and one success takes a broken link off the reports. Any other status is a failure,
  apart from a redirect, 407, 429 and 511. So are a loop, a 21st redirect, a missing anchor and a timeout.
- Once the headers have come, a timeout or a link's exit code matters only to a link whose anchor
  hadn't come yet.
- A link has moved if it works and its first redirect is 301 or 308. Its new address is where the
  permanent redirects at the start lead. That needs no confirmation, and stays listed while a later
  failure is unconfirmed.
- A link's anchor is carried through redirects, unless one has a `#` of its own.
- A cookie that's set on the way into a loop counts as the loop's.
- A check is inconclusive if it gets 429. It's inconclusive, and is logged, if it gets 407 or 511, which
  come from our own proxy or network, or if the fetch command exits with 75, 126 or 127, is killed, or
  succeeds without printing a response. Such a check changes no report, unless it's a link's third 429.
  It's tried three times, a retry delay apart unless it's hurried, and then at each regular recheck.
- The three 429s that get a link listed don't depend on `--failures`, needn't be a retry delay apart, and
  may come from any hop. One from a fetch command that was killed, or owned up to trouble, doesn't count.
- The probe is asked only when errors are waiting, and one request settles all that came before it began.
  Any status but 407 or 511 is an answer, unless its command is killed or exits with 75, 126 or 127. Without
  an answer, those checks are inconclusive. The probe's redirects aren't followed. A failure's time is that
  of the error, and not of the probe's answer.
- With a proxy, fetch-with-curl passes on an error only if the proxy answers as it should for a host
  that doesn't exist. So behind one that allows only listed hosts, a dead host is inconclusive.

### Lines, hurries and answers
- A `page`, `html`, `recheck`, `dismiss` or `restore` that's null is taken to be absent.
- A `recheck`, `dismiss` or `restore` is a bad line if it has another of those, `page`, `html` or
  `"deleted":true`, if its value isn't one that README.md gives, or if its client has never sent a page or
  a deletion.
- A link leads to its own address, ignoring anchors, and to any that its latest success or failure, or a
  check under way, was redirected to. A 21st redirect isn't followed, so it doesn't count.
- A hurried link is owed a check whose first request is sent after the line. One that's still waiting to
  send its first request serves, however many lines ask. It counts like any other, for every client. But
  a failure that comes sooner than `--retry` after the last one that counted neither adds to the count
  nor puts off the retry.
- `"listed"` goes by what the worker knows, which may be two seconds ahead of the report on disk.
- A link that leaves the client's pages before its check ends, or while its error waits for the probe, is
  left out of the answer. If it's back in time it still gets its check, but stays out.
- An answer waits for the probe, but not for retries or other rechecks, so answers may come in another
  order than their lines.
- The work goes on if nobody is reading the answers, which wait in memory. One that can't be printed
  is logged.

### Dismissals
- Dismissing a link that's on none of the client's pages is a bad line, which leaves any earlier dismissal
  in force. Otherwise, dismissing twice, or restoring a link that isn't dismissed, does nothing. A link can
  be restored while it's on no page.
- A client wants a link if it's on one of its pages, and it hasn't dismissed it. While any client wants a
  link, it's checked, hurried and reported for that client.
- A link that nobody wants gets no first check, further hop, probe, retry or regular recheck. If it's
  dismissed, a changed page doesn't hurry it either. But one that was hurried before it was dismissed
  gets that check, which an earlier recheck waits for and counts.
- A request that has been sent runs to its end, even if nobody wants it and the input has ended.
- A restored link keeps its finding only if another client has kept it checked, or a check of it is
  already waiting or under way. Otherwise it's checked at once, as a new link is, and its failures have
  to be confirmed again.
- If a link's page changes while it's dismissed, whoever restores or adds it gets a check that began after
  the change.

### The folder
- Only one worker can use a folder. A damaged file there stops the worker, and is left alone.
- A report's file is rewritten only when its text changes.
- Each run judges the saved failures by its own options. So a longer `--retry`, or a higher `--failures`,
  takes broken links off the report until they're confirmed again. A saved failure is kept until its link
  next works, even if it's from a run without a probe, or from an earlier build.
- A saved page keeps the links that were read from it until it's sent again.
- A crash can lose the last two seconds of lines, of hosts' Retry-After pauses and of checks that
  clear a link's failures or 429s. It can lose the last minute of other checks, which are made again,
  but none that has changed a report. A link that a lost line had removed may be checked afresh.
- A signal loses only input that was still waiting to be taken in, the responses to requests that were
  under way, and errors that were waiting for the probe. Sending a page twice is harmless.

### Folders of version 1
Version 1 is any folder from before addresses were spelled as a browser sends them.
- If a page was saved without its anchors, its next version counts as a change. If a link was saved
  without its redirects, they're learned at its next check.
- A saved path's raw `^`, `{`, `|` and `}` are escaped, in pages, links and dismissals. What was found
  at such an address is dropped, and its link is checked afresh. If two links come out the same, a
  dismissal of either holds. If two pages do, that page has the links of both until it's sent again,
  which counts as a change.
- A saved link with needless escapes, such as `/5%25` for `/5%`, keeps them until its page is next sent,
  and then counts as new, even if it was dismissed. A page that was saved under such an address is
  replaced by the next line for it, in either spelling.
