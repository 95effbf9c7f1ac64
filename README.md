# The Update That Never Died

A museum exhibit of routing floods. In 1980, three copies of one routing update, numbered 8, 40 and
44, each looked newer than the last, and swamped the ARPANET. The command `floods` plays a script of
faults and remedies under three ways of numbering updates, charts their queues side by side, and
for a storm that can never end, prints the circle of updates that's going round in it.

    stet build && cp tmp/main tmp/floods && cd tmp

    ./floods list                                   # the eight exhibits
    ./floods play 1980                              # the storm
    ./floods play 1980 --watch circle --ticks 30    # every router's numbers, tick by tick
    ./floods play 1980 --also 'at 80 reboot all'    # try a remedy
    ./floods play the-patch                         # the remedy that ended the real storm
    ./floods play the-patch --peek 89               # how things stood at one tick
    ./floods show 1980 > mine.txt                   # start a script of your own
    ./floods run mine.txt

This is part of what `play 1980` prints:

      ticks  circle              lollipop            plain
       1-30   81 █▉               81 █▉                8 ▎
    121-150  287 ██████▌         287 ██████▌           0
    271-300  622 ██████████████  622 ██████████████    0

    circle: ENDLESS, and proven so. Router UCSB last went round this circle:
        tick 294  #40 beats #8   32 ahead  101000, damaged in HARV at tick 5
        tick 296  #44 beats #40   4 ahead  101100, the original
        tick 299  #8 beats #44   28 ahead  001000, damaged in HARV at tick 5

It exits with 0 whatever the verdicts, with 2 for a mistake in the command or the script, and with
3 if its output was lost (101 for `--help`). A closed pipe, as in `| head`, ends it quietly with 141.

## Scripts

| Line | Meaning |
|-|-|
| `network arpanet` | Or `line N`, `ring N`, `star N`, `mesh N` or `grid WIDTH HEIGHT`, whose routers are named 1, 2, 3… |
| `link A B` | Adds a line, and either router if it's new |
| `source A 44` | Whose updates are followed, and the number that everyone holds at first. By default, the first router and 0 |
| `lifetime 160` | How many ticks an update with a plain number lives. 160 is the default |
| `at 5 send` | The source has news, and issues its next number |
| `at 5 flip A 2 5` | Flips these bits (0 to 5) of the number that A holds, and A floods the damaged copy |
| `at 5 reboot A` | A loses its copy and all that's waiting on its lines, and its neighbors repeat their copies. `reboot all` does every router at once |
| `at 10 cut A B` | Cuts the line between A and B, named in either order. All that's waiting on it is lost, and nothing is queued on it while it's cut, even by a reboot |
| `at 50 restore A B` | Brings that line back, and each end that holds a copy repeats it to the other |
| `at 80 patch A` | A still reads one update a tick, but drops every one, even if it holds no copy or is the source. It does all else as before. `patch all` does every router |
| `at 90 unpatch A` | A treats what it reads as usual again, including what was already waiting. Nothing is repeated to it. `unpatch all` does every router |

No reboot undoes a cut or a patch. Cutting a cut line, restoring a working one, patching a patched
router and unpatching an unpatched one do nothing, but still count as events.

`#` begins a comment. Name a router or a line in a `network` or `link` line before you use it. LF,
CRLF, a lone CR, a vertical tab, a form feed, U+0085, U+2028 and U+2029 each end one line, in
`--also` too, and where lines are counted for a mistake. Bytes that aren't UTF-8 end no line.

A number may have commas between its thousands, as in `at 9,800 send` or `--ticks 10,000`. Any other
comma, as in `98,00`, `0,005` or `flip A 2,5`, is refused. A router's name isn't a number, so the
last router of `ring 1,000` is `1000`.

`play` prints the script with an LF after each line. Like an error message, it escapes control codes,
marks that change the direction of text, and bytes that aren't UTF-8, as in `# \x1b[8m`. Tabs,
backslashes and letters such as é stay as typed.

## Limits

- A network has at most 1,000 routers and 5,000 lines, counting its `network` and `link` lines
  together. So `mesh 100` and `grid 40 25` run, and `mesh 101` doesn't.
- A script has at most 1,000 events, counting those from `--also`, and none is later than tick 9,800.
- `--ticks` is at most 10,000, and so is the time limit that the program chooses without it.
- A line of a script or of `--also` has at most 4,000 bytes, counting its comment but not its ending.
- A router's name in a `link` has at most 20 characters.

Anything beyond these is refused at once, with exit 2, and is never trimmed to fit. For a script,
the message gives the first line that goes over, and the limit.

A line that's too long isn't quoted, but a line with any other mistake is. So `run FILE` can show a
line of any file that the program can read, and **a public terminal shouldn't let visitors name
files.**

## The routers

In each tick, the script's events happen in the order written, timers run, and each router reads
the oldest update that was sent to it in an earlier tick. If that beats the copy that it holds, and
it isn't patched, it takes it and sends it to all of its neighbors, the sender too. Otherwise it
drops it.

- **circle:** 0 to 63 and round again. A number beats another if it's less than half a lap ahead. Of
  two opposite numbers, the larger wins.
- **lollipop:** a rebooted source starts on a straight run, -64 to -1, which leads onto the same
  circle. Anything on the circle beats anything on the run.
- **plain:** 0 to 63, and the larger wins. An update dies after its lifetime, so the source refreshes
  it at half that. After 63, the source floods a flush, which beats 63 and lasts a quarter of a
  lifetime, and then it starts again at 0.

If a source on the straight run or with plain numbers hears an update that beats its own, it issues
the number after that one. On the circle it acts like any other router.

## The verdicts

- **drained:** every queue was empty at some tick, at or after the script's last event.
- **ENDLESS:** the run ended with a *locked* loop of routers, where the updates waiting on the way
  round run at least a whole lap ahead of them. src/lock.stet explains why that can't drain. The loop
  is usually two neighbors, but numbers can also chase each other round a ring, in queues that stay
  small. The circle shown is the latest that one of the loop's routers went round, and all of its
  updates are still waiting on the loop. Where a storm has more than three updates, later laps may
  skip some of those, or take others in their place.
- **overloaded:** plain numbers drained, but ended more than a refresh interval after the queues
  were last empty, however small they are.
- **undecided:** time ran out first. With plain numbers, a higher limit may never help: if the
  refreshes keep the queues busy from the last event on, it takes a longer `lifetime`, as the report
  says.

If a run ends with any line cut or router patched, the report says how many under its heading, and
each ENDLESS verdict says how many routers have an update waiting. A loop through a cut line or a
patched router isn't locked, but a storm can live on in the rest of the network.

## Peeking at one tick

With `--peek N`, `play` and `run` print all that they would without it, and then how each scheme
stood at the end of tick N. This is how `play the-patch --peek 89` ends:

    At the end of tick 89:
      circle: undecided, with 75 updates waiting.
      lollipop: undecided, with 75 updates waiting.
      plain: drained, with 0 updates waiting.

The verdict is judged as at the end of a run, from the ticks and events up to and including N, so a
peek at the last tick agrees with the report. But a storm is only ENDLESS once none of the script's
events is still to come, since one might cure it. Until then it's undecided.

A refresh can refill queues that have drained. The peek then says when they were first empty, from
the latest event on:

      plain: drained, with 950 updates waiting.
        The queues were empty at tick 1, and the source's timer has sent more since.

N is from 1 to the run's time limit, which a peek doesn't change. Anything else is refused.

## What's proved

These hold for every script once it has been read, and every run that finishes. Reading the command
and the script, and joining the routers up as it says, are only tested. So is the printing, except
where a rule below says what's printed.

- **The same faults.** The report is made from one run for each scheme. Each starts with the script's
  routers, source and number, and meets every event once, at its tick and in order, and no others. A
  flip changes just those bits of that router's copy, or is noted as missed. A reboot wipes that
  router's copy, and `reboot all` wipes every one. A `--ticks` that would cut off an event is refused.
- **The same remedies.** Those events include the remedies. Under each scheme, a line is cut, or a
  router patched, exactly when the latest remedy for it says so. A cut or a restore changes no
  router and no other line. A restored line starts with one update waiting from each end that holds
  a copy, and restoring a working one changes nothing. A patch changes no copy and no queue.
- **Remedies hold.** Nothing waits on a cut line, and nothing is read from one. A patched router
  takes nothing from what it reads, and doesn't answer it.
- **ENDLESS means endless.** The report prints that verdict only if the script is over and the run
  ended with a locked loop. A network with a locked loop still has an update waiting after any
  number of further ticks, whatever is cut or patched elsewhere, unless a new event intervenes.
- **The circle is real.** Each of its updates beats the one before it, and the first beats the last.
  A router on the locked loop took them one after another, and each is still waiting on that loop
  when the run ends.
- **A copy gives way only to one that beats it,** unless the script flips it or reboots its router,
  or it has a plain number and dies of age. A router is only left with no copy by a reboot or by age.
- **The queue sizes are the run's own.** The peaks that are worked out for the chart cover every tick
  once, and each is the most updates that were waiting after one of its ticks.
- **Drained means that the queues emptied.** The tick that's given is the first with empty queues,
  from the last event on. An undecided run had no such tick. An overloaded run's tick is the last
  with empty queues. That it's no earlier than the last event is only tested.
- **A peek is the run's own.** The count that it prints is how many updates were waiting at the end
  of that tick, in the run that's reported. It prints ENDLESS only if a loop was locked then, and no
  event was still to come. Its other verdicts follow the rule above, for the ticks and events up to
  then, and at the last tick it has the run's verdict. If it's drained with updates waiting, and only
  then, it ends by saying when the queues were empty. That the source's timer sent those updates is
  only tested. A peek past the last tick is refused. All the other rules here hold with or without
  a peek.
- **No run goes beyond the limits** on routers, lines, events and ticks. The time limit that the
  program chooses is within them too, and still leaves 200 ticks after the last event.
- **No event is dropped to fit.** A script that's accepted has as many events as `at` lines, and no
  line that was found too long. Splitting the text into lines, and measuring them, are only tested.
- **A long line isn't hoarded.** At most 4,006 bytes of one are kept from one read to the next.
- On the circle, the comparison is the ARPANET's. Of two different numbers, exactly one wins.
- Plain numbers can't form a circle, even with flushes, and no circle includes a number from the
  lollipop's straight run.

## What's only tested

Generated scripts are run through the command, and each line that it prints is checked against a
separate, slow model (src/model.tests and src/screen.tests). They have 1 to 10 routers that needn't
be connected, up to 18 events as late as tick 306, and the default lifetime or one of up to 240.
That covers:

- Reading a script, wiring its lines into queues, and finding the line that a `cut` or a `restore`
  names. Mistakes, and shapes other than lines and rings, have fixed examples.
- Which update a router reads next, what a reboot does to the queues, the source's timers, and how
  long a flush lasts.
- Which runs are called overloaded, and that a storm on a circle never is.
- Who has the latest news, and since when.
- The counts of cut lines, of patched routers and of routers with updates waiting.
- Where a circle's updates began. That the router named came by such an update without reading it
  is checked on every call.
- The printed chart, the circle's table, `--watch` and the rest of the wording. The printed number of
  laps has fixed examples.
- That storms are found: given time, generated runs on a circle all drain or are proven endless.
  Some of those storms outlive a cut or a patch, on one line or round a ring.
- That `--peek` leaves the rest of the output as it was, and that it finds a storm whenever a run
  that stopped at that tick would.
- That following an undecided verdict's advice leads to a verdict.

Line endings, control codes, commas in numbers, and the lengths of lines and names have generated
tests of their own. A name's length is also checked whenever a router is added. Fixed examples on
both sides of each limit check that a script within it is accepted with its whole network, and how
one beyond it is refused.

A run keeps every copy that any router takes, so a storm's memory grows with routers times ticks.
At the limits, a storm takes about 2 seconds and 600 MB, or 4 seconds and 1.3 GB with `--watch`,
which prints over 200 MB if all 1,000 routers have the longest names.
