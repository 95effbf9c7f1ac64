# Reviews

The owner has since decided points 1 to 7 below. README.md says what holds today.

## 2027-01-08, at 39db45a: no bug found

All of this was tried on the built program.

- 6,000 random scripts, with 2 to 30 routers and every kind of event, against a model that shares no
  code with the program or its tests. The charts, verdicts, news, missed flips and peeks matched.
  Every circle was real, and every ENDLESS run was still busy 400 ticks later. So did `--watch` and
  the count of busy routers match, on 1,000 scripts.
- 90,000 scripts, among them chases round rings and storms with cuts and patches, in search of a
  storm that's never found. None left the circle or the lollipop undecided at 10,000 ticks.
- The 16 examples, the ticket's 8 cases, and each exhibit's story.
- Bad values of `--peek`, repeated options, and the limits. Scripts that were empty, cut short,
  doubled, in UTF-16 or behind a link, the report as a script, and a full disk.
- Storms in the largest networks for 10,000 ticks. The worst took 4.4 s and 1.3 GB, with `--watch`.

### For the owner to decide

1. **A peek never says ENDLESS while an event is still to come.** `play the-patch --peek 79` says
   "undecided, with 160 updates waiting". TICKET.md judges from the events up to tick 79 alone, and
   for those, `play 1980 --ticks 79` says ENDLESS. Even an event that does nothing hides the storm,
   as in `play 1980 --also 'at 299 unpatch all' --peek 298`. It's deliberate, and is the open question
   in NOTES.md. But a visitor can't see that a storm was locked before their remedy cured it.
2. **"drained" can describe queues that are about to grow for ever.** With `network star 1000` and
   `lifetime 300`, plain numbers are "drained" at the default 200 ticks, and "overloaded" with
   `--ticks 300`. The report adds that the source's timer has sent more since, but a peek says only
   "drained, with 950 updates waiting". That follows README.md, but may mislead a comparison.
3. **No limit covers the length of a script's line or a router's name.** A file that's one line of
   1 GB took 1.9 GB of memory, and a bad line of 50 MB is printed back whole. A storm between two
   routers, one with a name of 50,000 letters, prints 500 MB with `--watch circle --ticks 10000`. This
   matters only if visitors to the public terminal can name files or paste that much.

## 2027-01-08, at 2c85c68: no bug found

This looked where the review above didn't, again on the built program.

- Large, long runs against a new model that keeps real queues: 600 scripts with up to 1,000 routers
  and 1,000 events, for 10,000 ticks, and 4,000 with up to 62 routers, for 3,000 ticks. Lifetimes
  ran from 4 to 4,294,967,296. The charts, verdicts, news, missed flips and peeks matched.
- The evidence printed for their 4,554 ENDLESS verdicts, with circles of up to 22 updates: each row's
  tick, numbers, bits and origin, and that its update was still waiting. The laps were checked for
  loops of two routers, but not for the 369 longer ones.
- Over 500 scripts meant to hide a storm behind a hub with up to 999 neighbors, each at several time
  limits. All were decided at 10,000 ticks. Two went from ENDLESS to undecided and back, as NOTES.md
  allows, one of them for about 300 ticks.
- Scripts that came a byte at a time, from a terminal, a FIFO or a non-blocking pipe, or with a CRLF
  across the edge of a read. A folder, closed streams, a slow reader, and bytes that aren't UTF-8.
- Odd digits, spaces and control characters, 50,000 uses of `--also`, and 1,000 flips in one tick
  with `--watch`.

### For the owner to decide

Points 1 to 3 above are still open. None of these breaks a written rule.

4. **"overloaded" can describe a network with almost nothing waiting.** The script `network line 100`
   is "overloaded" under plain numbers, yet never has more than 4 updates waiting in 10,000 ticks.
   Each refresh just sets out before the last has reached the far end. It gets the same word and
   advice as the growing queues of point 2, so only the numbers tell a visitor which is which.
5. **A visitor who can type commands can see a line of any file that the program can read.**
   `run FILE` prints back the first line that it refuses, so a file that begins `password=hunter2`
   gives that away. Also, `play` prints an `--also` comment with its control characters intact, so
   `--also $'# \e[8m'` sends the code that hides text to the terminal. Error messages escape them.
   Both matter only on the public terminal, and only if visitors have no shell there anyway.
6. **A Unicode line separator doesn't end a comment.** `network ring 4 # a ring`, U+2028, `at 5 send`
   runs with "0 events" and no warning, as it once did with a lone CR. The same goes for U+2029,
   U+0085, a vertical tab and a form feed. README.md names only LF, CRLF and CR as endings, but
   text pasted from a word processor can have the others, and look like two lines.
7. **The numbers in the messages can't be typed as they're written.** `--also 'at 9,800 send'` is
   refused with "a tick is a number from 1 to 9,800", and `network ring 1,000` with "a size is a
   number from 1 to 1,000". `--ticks 10,000` is refused too. Nothing says that the comma is at fault.
