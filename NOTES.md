# Notes

## Open questions
These were decided without the owner.

- **Does a link that was hurried before it was dismissed still get that check?** It does, since rule 8
  outranks "stop spending requests". An earlier recheck waits for it and counts it. No retry follows.
- **Does a dismissal stop the checks for other clients?** It doesn't. While any client has the link on a
  page and hasn't dismissed it, it's checked, hurried and reported for them as before.
- **Does a restored link come back with its old finding?** Only if another client has kept it checked,
  or a check of it is already waiting or under way. Otherwise it's checked at once, as a new link is,
  and its failures have to be confirmed again. A check that began before its page changed is followed
  by another.

## Rules that must always hold
1. No host gets two requests at once, or a request before its pause is over. That goes for every
   hop of a redirect too, for the probe, and for a link that's hurried, however often.
2. A link is called broken only after the required number of failures in a row, each at least the
   retry delay after the one before, however often it's hurried. Trouble on our own side is never a
   link's failure. With a probe, no fetch error or timeout counts against a link unless the probe
   answered afterward.
3. A client's report lists only links that are still on that client's pages, and only those pages.
4. A link that's broken, moved or to be checked by hand is on the report of every client who has it
   and hasn't dismissed it, under just one heading, with every page that has it.
5. Following redirects always ends, and a loop is reported as a loop.
6. A link that's on many pages, or on many clients' sites, is checked once for all of them.
7. No answer to a recheck rests on a check whose first request was sent before its line.
8. No check that a hurried link is owed is lost while the link is on a page. A crash never keeps a
   page's change and loses its checks.
9. A dismissed link stays off that client's report until it's restored.
10. A link is asked for in just one spelling, whatever else it holds.
11. A link that's restored is checked as surely as a new one, even through a crash.

## Other rules
- Links are the `href` of a, area and link, and the `src` of img, script, iframe, embed, audio, video,
  source and track. The first `<base>` applies. `srcset`, CSS and meta refreshes aren't read. A `src`
  that's only white space is empty. An edited page is always read as HTML, and a fetched one may be XHTML.
- Other schemes, such as mailto:, are ignored, as are preconnect, dns-prefetch and pingback links. A
  redirect to another scheme counts as working, and isn't followed.
- But `file:` isn't a valid address, and nor is a scheme that's one added, dropped or changed letter
  from http or https, in any case. A redirect to one is a failure. A digit, `+`, `-` or `.` counts as
  a letter there, and two swapped letters, as in htpt:, are two changes.
- An href that isn't an address is listed at once, under its own heading, and isn't called broken.
  So are a few that a browser would mend: a shorthand IP address such as 127.1, a control character,
  and a user's name with a space or an @ in it. A redirect to any of those is a failure.
- Addresses are merged if they differ only in the case of scheme or host, an international host's
  spelling, a default port or dot segments. Links that differ in their anchor, or redirect to one
  place, share any request that's still waiting for its turn.
- An escape stays as it's written, so `/%7b` and `/%7B` are two links. A space, a backtick, `"`, `<`, `>`
  and anything outside ASCII are escaped in a path and in a query, as is a backslash in a query.
- An anchor's `^`, `{`, `|`, `}` and `#` are escaped only if the href has one of those other characters,
  or the path or the anchor has a `%` that begins no escape. Such a `%` in an anchor is escaped too.
- A host's invisible characters are dropped, as a browser drops them.
- A host is a name, whatever the scheme or port. www.a.example and a.example are two hosts. All
  spellings of an IP address are one.
- The worker fetches any http or https address that a page or a redirect names. A fetch command that
  can reach a private network has to refuse those.
- Each run waits one gap before its first request.
- A link has moved if it works and its first redirect is 301 or 308. Its new address is where the
  permanent redirects at the start lead. That needs no confirmation, and stays listed while a later
  failure is unconfirmed.
- 2xx and 401 work. 429 is inconclusive. So are 407 and 511, which come from our own proxy or network,
  and are logged. Any other status that isn't a redirect is a failure, as are a loop, a 21st
  redirect, a missing anchor and a timeout. Once the headers have come, a timeout or a link's exit
  code matters only to a link whose anchor hadn't come yet.
- A check is also inconclusive, and is logged, if the fetch command exits with 75, 126 or 127, is
  killed, or succeeds without printing a response. An inconclusive check changes no report, unless
  it's a link's third 429. It's tried three times, a retry delay apart, and then at each recheck.
- The three 429s that get a link listed don't depend on `--failures`, and may come from any hop of a
  redirect. A 429 from a fetch command that was killed, or owned up to trouble, isn't one of them.
- With a probe, a failure's time is that of the error, and not of the probe's answer. The probe waits
  in line behind its host's other requests, and shares one with any link to the same address. It
  counts as unanswered if its command is killed or exits with 75, 126 or 127, whatever it printed.
- With a proxy, fetch-with-curl passes on an error only if the proxy answers as it should for a host
  that doesn't exist. So behind one that allows only listed hosts, a dead host is inconclusive.
- Retry-After on a 429 or a 503 pauses the whole host, for an hour at most. A 429 without it pauses
  the host for a minute. Such a pause carries over a restart, but an earlier run's gap doesn't.
- An anchor is an `id`, or the `name` of an `<a>`, in the HTML as it's served. Anchors aren't checked
  in other types of file, in a page over the read limit, or if the fetch command exits and leaves a
  process behind, which is logged. `#top`, `#/…`, `#!…` and `#:~:text=…` always work. So does an
  anchor with `=` before any `:~:`, but `%3D` isn't taken for `=`.
- A link's anchor is carried through redirects, unless one has a `#` of its own.
- A cookie that's set on the way into a loop counts as the loop's.
- One success takes a broken link off the reports.
- A 21st redirect isn't followed, so its link doesn't lead to the address that it names.
- `"listed"` goes by what the worker knows, which may be two seconds ahead of the report on disk.
- A hurried link joins its host's line at once, but doesn't go ahead of the requests that are there.
- Hurried 429s needn't be a retry delay apart, so three quick rechecks can put a link under "Check by
  hand". Three that are inconclusive use up its tries too, and it then waits for its regular recheck.
- A link that leaves a client's pages, and is back before its check ends, is left out of the answer.
  It still gets its check.
- A link that every client who has it has dismissed gets no first check, no further hop of a redirect
  and no probe, unless it's owed a check. A request that has been sent runs to its end. If a client
  restores or adds the link before its check is dropped, that check counts. But if the link's page has
  changed since its first request, it's hurried then, as it would have been without the dismissal.
- Dismissing a link again after it has left the client's pages is a bad line, and it stays dismissed.
  It can be restored while it's on no page.
- An href under "Not valid addresses" can't be dismissed, since it has no http or https address.
- In a line, a `page`, `html`, `recheck`, `dismiss` or `restore` that's null is taken to be absent.
- At the end of input, the worker still waits for a request that has been sent, even if nobody wants it.
- Answers are printed as their rechecks finish, which may not be the order of their lines. A link that
  leaves the client's pages while its error waits for the probe is left out.
- The work goes on if nobody is reading the answers, which wait in memory. One that can't be printed
  is logged.
- A report's file is rewritten only when its text changes.
- Only one worker can use a folder. A damaged file there stops the worker, and is left alone.
- What a folder holds isn't judged again when it's opened. A saved failure counts until its link next
  works, even if it's from a run without a probe, or from an older version. A saved page keeps the
  links that were read from it until it's sent again. If an older version saved it, without its
  anchors, that counts as a change. Such a folder's redirects are learned at each link's next check.
- But a saved path's raw `^`, `{`, `|` and `}` are escaped, in pages, links and dismissals. What was found
  at such an address is dropped, and its link is checked afresh. If two saved pages come out the same,
  that page has the links of both until it's sent again. If two links do, a dismissal of either holds.
- A saved link with needless escapes, such as `/5%25` for `/5%`, keeps them until its page is next sent,
  and then counts as new, even if it was dismissed. A page that an older version saved under such an
  address is replaced by the next line for it, in either spelling.
- A crash can lose the last two seconds of lines, of hosts' Retry-After pauses and of checks that
  clear a link's failures or 429s. It can lose the last minute of other checks, which are made again,
  but none that has changed a report. A signal loses only input that was still waiting to be taken in,
  the answers to requests that were under way, and errors that were waiting for the probe. Sending a
  page twice is harmless. A link that a lost line had removed may be checked afresh, as a new one is.
- The system's clock is used only for the time that has passed between runs, and for a Retry-After
  date in a response that has no Date header. Setting it has no other effect on a running worker.
