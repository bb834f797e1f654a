# Notes

## Open questions
SPEC.md is a short brief, so these were decided without the owner.

- **How do pages arrive?** As JSON lines on standard input, each with a page's whole HTML.
- **How many failures, and how far apart?** Three in a row, ten minutes apart. Both are options.
- **Is HTTP 403 a broken link?** It counts as a failure, since a visitor may get it too. But some
  hosts send it only to robots, and their links will be reported. The report gives the status.
- **May a link lead to a private address?** The worker fetches any http or https address that a
  page or a redirect names. A fetch command that can reach a private network has to refuse those.

## Rules that must always hold
1. No host gets two requests at once, or a request before its pause is over. That goes for every
   hop of a redirect too.
2. A link is called broken only after the required number of failures in a row, each at least the
   retry delay after the one before. Trouble on our own side is never a link's failure.
3. A client's report lists only links that are still on that client's pages, and only those pages.
4. A broken or moved link is on the report of every client who has it, with every page that has it.
5. Following redirects always ends, and a loop is reported as a loop.
6. A link that's on many pages, or on many clients' sites, is checked once for all of them.
