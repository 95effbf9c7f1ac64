# Notes

## Open questions about the spec
- Should `play` and `run` agree about a byte-order mark at the start of the first `--also`? Today
  `run` drops it, and `play` refuses the line.

## Rules that must always hold
1. A circle that I'm shown is real. Its updates were in this run, and each beats the one before it,
   as the first beats the last, under that scheme's comparison. It belongs to the storm that's going
   on, so all of its updates are still waiting, whatever has been cut or patched.
2. If I'm told that a run is endless, its queues would never empty, however long I waited, though it
   needn't ever repeat a state, or keep to the circle that I'm shown. Running out of time is never
   enough, and none of the script's events is still to come. That holds with any cuts and patches,
   and in a peek too.
3. All three schemes face the same faults and remedies, at the same routers, lines and ticks.
4. Unless it's damaged, rebooted or aged out, a router's copy gives way only to one that beats it.
5. Plain numbers never go round in a circle, and nor does the straight starting run.
6. The queue sizes that I'm shown, in the report or in a peek, are the ones that the routers had at
   those ticks of the run that's reported.
7. A script is run whole or refused, whichever line endings it has and however it arrives, and is
   never trimmed to fit a limit.
8. No run goes beyond the limits that README.md lists, and that includes the time limit that the
   program chooses for me.
9. Nothing waits on or crosses a line while it's cut, and a router takes nothing from what it reads
   while it's patched.
10. Peeking changes nothing in the rest of the output.
11. Nothing that I type reaches the screen as a control code, except a tab or LF.
12. A number means the same with its commas as without them.

## Other rules that a user would notice

### The network
- A network needn't be connected. Routers that are cut off just miss the news.
- Queues have no size limit, and nothing is lost on a line except by a reboot or a cut.
- Of two updates that were sent in the same tick, a router first reads the one whose line was listed
  first, even if that has since been cut and restored. A copy that's repeated after a reboot or a
  restore counts as sent when its sender took it.
- The straight starting run lies outside the 64 values of a number's six bits, so a flip damages a
  number in the same way under all three schemes. It doesn't move an update on or off that run, or
  change its news or its age.
- A flip at a router that holds no copy does nothing, and the report says so for that scheme.
- A source that reboots has new news, which it issues at once.
- News that comes while the source's flush lasts goes out when it starts again, or at once if a
  flip has taken its flush below 63. A router that holds a flush counts as missing the news.

### The report
- Queues and news are counted at the end of each tick, so a rebooted router that gets its copy back
  in the same tick never counts as missing the news.
- "Updates are waiting for 9 of 13 routers" counts patched routers too, and updates that were sent in
  the last tick.
- That line, the line on the news, and "--peek is past the run's last tick, 1000" write 1000 without
  a comma.
- Every undecided verdict for plain numbers, and no other, adds "If the source's refreshes keep the
  queues busy, try a longer lifetime." In a run of 10,000 ticks, whether or not `--ticks` was given,
  no verdict says "Try a higher --ticks."
- A locked run is still undecided until a router on a locked loop has been right round a circle
  whose updates all still wait there, and for a loop of more than two, until each of its routers has
  taken a new copy. So just after an update drops out of a storm, it can be undecided for a while,
  although a lower `--ticks` proved it endless.
- An update in a circle is traced back along the way that it really came, to where it first had that
  number. So a copy whose bits were flipped and flipped back is still "the original".
- A storm that the script itself ends shows in the chart, but no circle is printed for it.
- `--watch` leaves out ticks in which no router took a number, and doesn't show copies being lost.

### Scripts and options
- With no `--ticks`, a run lasts 200 ticks past its last event, rounded up to a hundred.
- `--also` adds its lines at the script's end, and a later `source` or `lifetime` line wins. Each
  is followed by LF, which makes one CRLF with a CR at its end.
- Byte-order marks at a script's start are dropped. A line's length counts the bytes that were
  typed, UTF-8 or not, apart from the first of those marks.
- A router's name has only A to Z in either case, digits, `-` and `_`, and isn't `all`.
- `cut A A` is refused like any other pair of known routers that no line joins. There's no
  `cut all`.
- A number with no commas may begin with `+` or with zeros. One with commas begins with 1 to 9, so
  `+1,000` and `01,000` are refused.
- A `--ticks` or `--peek` that's followed by nothing, or by what looks like an option, is told that it
  needs a value.
- Of several mistakes, one is reported. A line's length comes before any other mistake in it, but
  not before one in an earlier line. In a link, a name with a bad character, or `all`, comes before
  a long one. Too many routers come before too many lines, and a `--ticks` that would cut off an
  event comes before a `--peek` past the last tick.
