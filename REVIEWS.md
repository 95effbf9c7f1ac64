# Reviews

## 2027-01-08, at 39db45a: no bug found

All of this was tried on the built program.

- 6,000 random scripts, with 2 to 30 routers and every kind of event, against a model that shares no
  code with the program or its tests. The charts, verdicts, news, missed flips and peeks matched.
  Every circle was real, and every ENDLESS run was still busy 400 ticks later. So did `--watch` and
  the count of busy routers match, on 1,000 scripts.
- 90,000 scripts, among them chases round rings and storms with cuts and patches, in search of a
  storm that's never found. None left the circle or the lollipop undecided at 10,000 ticks.
- The 16 examples, the ticket's 8 cases, and each exhibit's story.
- Bad values of `--peek`, repeated options, and the limits. Scripts that were empty, cut short,
  doubled, in UTF-16 or behind a link, the report as a script, and a full disk.
- Storms in the largest networks for 10,000 ticks. The worst took 4.4 s and 1.3 GB, with `--watch`.

### For the owner to decide

1. **A peek never says ENDLESS while an event is still to come.** `play the-patch --peek 79` says
   "undecided, with 160 updates waiting". TICKET.md judges from the events up to tick 79 alone, and
   for those, `play 1980 --ticks 79` says ENDLESS. Even an event that does nothing hides the storm,
   as in `play 1980 --also 'at 299 unpatch all' --peek 298`. It's deliberate, and is the open question
   in NOTES.md. But a visitor can't see that a storm was locked before their remedy cured it.
2. **"drained" can describe queues that are about to grow for ever.** With `network star 1000` and
   `lifetime 300`, plain numbers are "drained" at the default 200 ticks, and "overloaded" with
   `--ticks 300`. The report adds that the source's timer has sent more since, but a peek says only
   "drained, with 950 updates waiting". That follows README.md, but may mislead a comparison.
3. **No limit covers the length of a script's line or a router's name.** A file that's one line of
   1 GB took 1.9 GB of memory, and a bad line of 50 MB is printed back whole. A storm between two
   routers, one with a name of 50,000 letters, prints 500 MB with `--watch circle --ticks 10000`. This
   matters only if visitors to the public terminal can name files or paste that much.
