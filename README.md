# The Update That Never Died

This is a museum exhibit about a famous network failure. In 1980, three copies of one routing
update, numbered 8, 40 and 44, each looked newer than the last, and swamped the ARPANET. The command
`floods` lets a visitor cause that failure in a simulated network, try remedies, and compare three
ways of numbering updates.

## What it simulates

A network is a set of *routers*, joined by *lines*. One router, the *source*, announces its news in
numbered *updates*, and only its updates are simulated. Every router holds a copy of the newest one
that it has seen. When it reads one that *beats* its copy, meaning that the number looks newer, it
takes that one and sends it to all of its neighbors. An update that spreads in this way is a
*flood*.

Time passes in steps called *ticks*. A router reads only one update in each tick, and the rest wait
in *queues*. A healthy flood ends once every router has the update. But if damaged copies beat each
other in a circle, the routers can pass them round for ever, and that is a *storm*.

Which number beats which depends on the *scheme*, and there are three.

- Under **circle**, which the ARPANET used, numbers go from 0 to 63 and round again. A number beats
  another if it's less than half a lap ahead. Of two opposite numbers, the larger wins.
- Under **lollipop**, a rebooted source starts on a straight run, from -64 to -1, which leads onto
  the same circle. Anything on the circle beats anything on the run.
- Under **plain**, numbers go from 0 to 63, and the larger wins. Only these updates age. One dies
  after its *lifetime*, so the source *refreshes* it at half that. After 63, the source floods a
  *flush*, which beats 63 and lasts a quarter of a lifetime, and then it starts again at 0.

A *script* describes a network and its *events*. These are news, faults such as a flipped bit, and
remedies such as a cut line. The program runs the same script under each scheme, and comes with
eight scripts, called *exhibits*.

## Running it

From the top of the project, build the program and play the storm of 1980.

    stet build && cp tmp/main tmp/floods && cd tmp
    ./floods play 1980

That prints the exhibit's script, a chart of the most updates that were waiting, and a verdict for
each scheme. These are some of its lines:

      ticks  circle              lollipop            plain
       1-30   81 █▉               81 █▉                8 ▎
    121-150  287 ██████▌         287 ██████▌           0
    271-300  622 ██████████████  622 ██████████████    0

    circle: ENDLESS, and proven so. Router UCSB last went round this circle:
        tick 294  #40 beats #8   32 ahead  101000, damaged in HARV at tick 5
        tick 296  #44 beats #40   4 ahead  101100, the original
        tick 299  #8 beats #44   28 ahead  001000, damaged in HARV at tick 5

The queues keep growing under circle and lollipop, while under plain they empty. A run stops at a
time limit, which `--ticks` can set. Here are some more things to try.

    ./floods list                                   # the eight exhibits
    ./floods play 1980 --watch circle --ticks 30    # every router's numbers, tick by tick
    ./floods play 1980 --also 'at 80 reboot all'    # try a remedy
    ./floods play the-patch                         # the remedy that ended the real storm
    ./floods play the-patch --peek 89               # how things stood at one tick
    ./floods show 1980 > mine.txt                   # start a script of your own
    ./floods run mine.txt

**A public terminal shouldn't let visitors name files.** The message for a mistake in a script
quotes the line that has it, so `run FILE` can show a line of any file that the program can read.

## The verdicts

- A run is **drained** if every queue was empty at some tick, at or after the script's last event.
- It's **ENDLESS** if it ended in a storm that's proven never to drain.
- It's **overloaded** if plain numbers drained, but it ended more than a refresh interval after the
  queues were last empty, however small they are.
- It's **undecided** if time ran out first. With plain numbers, a higher limit may never help: if the
  refreshes keep the queues busy from the last event on, it takes a longer `lifetime`, as the report
  says.

The evidence for ENDLESS is a *locked* loop of routers, where the updates waiting on the way round
run at least a whole lap ahead of them. src/lock.stet explains why that can't drain. The loop is
usually two neighbors, but numbers can also chase each other round a ring, in queues that stay
small. The circle shown is the latest that one of the loop's routers went round, and all of its
updates are still waiting on the loop. Where a storm has more than three updates, later laps may
skip some of those, or take others in their place.

If a run ends with any line cut or router patched, the report says how many under its heading, and
each ENDLESS verdict says how many routers have an update waiting. A loop through a cut line or a
patched router isn't locked, but a storm can live on in the rest of the network.

## Writing a script

A script is a text file with lines like these. `--also` adds one from the command line.

| Line | Meaning |
|-|-|
| `network arpanet` | Or `line N`, `ring N`, `star N`, `mesh N` or `grid WIDTH HEIGHT`, whose routers are named 1, 2, 3… |
| `link A B` | Adds a line, and either router if it's new |
| `source A 44` | Whose updates are followed, and the number that everyone holds at first. By default, the first router and 0 |
| `lifetime 160` | How many ticks an update with a plain number lives. 160 is the default |
| `at 5 send` | The source has news, and issues its next number |
| `at 5 flip A 2 5` | Flips these bits (0 to 5) of the number that A holds, and A floods the damaged copy |
| `at 5 reboot A` | A loses its copy and all that's waiting on its lines, and its neighbors repeat their copies. `reboot all` does every router at once |
| `at 10 cut A B` | Cuts the line between A and B, named in either order. All that's waiting on it is lost, and nothing is queued on it while it's cut, even by a reboot |
| `at 50 restore A B` | Brings that line back, and each end that holds a copy repeats it to the other |
| `at 80 patch A` | A still reads one update a tick, but drops every one, even if it holds no copy or is the source. It does all else as before. `patch all` does every router |
| `at 90 unpatch A` | A treats what it reads as usual again, including what was already waiting. Nothing is repeated to it. `unpatch all` does every router |

`#` begins a comment. Name a router or a line in a `network` or `link` line before you use it.

A number may have commas between its thousands, as in `at 9,800 send` or `--ticks 10,000`. Any other
comma, as in `98,00`, `0,005` or `flip A 2,5`, is refused. A router's name isn't a number, so the
last router of `ring 1,000` is `1000`.

## What happens in a tick

In each tick, the script's events happen in the order written, timers run, and each router reads
the oldest update that was sent to it in an earlier tick. If that beats the copy that it holds, and
it isn't patched, it takes it and sends it to all of its neighbors, the sender too. Otherwise it
drops it.

If a source on the straight run or with plain numbers hears an update that beats its own, it issues
the number after that one. On the circle it acts like any other router.

No reboot undoes a cut or a patch. Cutting a cut line, restoring a working one, patching a patched
router and unpatching an unpatched one do nothing, but still count as events.

## Peeking at one tick

With `--peek N`, `play` and `run` print all that they would without it, and then how each scheme
stood at the end of tick N. This is how `play the-patch --peek 89` ends:

    At the end of tick 89:
      circle: undecided, with 75 updates waiting.
      lollipop: undecided, with 75 updates waiting.
      plain: drained, with 0 updates waiting.

The verdict is judged as at the end of a run, from the ticks and events up to and including N, so a
peek at the last tick agrees with the report. But a storm is only ENDLESS once none of the script's
events is still to come, since one might cure it. Until then it's undecided.

A refresh can refill queues that have drained. The peek then says when they were first empty, from
the latest event on:

      plain: drained, with 950 updates waiting.
        The queues were empty at tick 1, and the source's timer has sent more since.

N is from 1 to the run's time limit, which a peek doesn't change. Anything else is refused.

## Limits

- A network has at most 1,000 routers and 5,000 lines, counting its `network` and `link` lines
  together. So `mesh 100` and `grid 40 25` run, and `mesh 101` doesn't.
- A script has at most 1,000 events, counting those from `--also`, and none is later than tick 9,800.
- `--ticks` is at most 10,000, and so is the time limit that the program chooses without it.
- A line of a script or of `--also` has at most 4,000 bytes, counting its comment but not its ending.
- A router's name in a `link` has at most 20 characters.

Anything beyond these is refused at once, however large, and is never trimmed to fit. For a script,
the message gives the first line that goes over, and the limit. A line that's too long isn't quoted.

A run keeps every copy that any router takes, so a storm's memory grows with routers times ticks.
At the limits, a storm takes about 2 seconds and 600 MB, or 4 seconds and 1.3 GB with `--watch`,
which prints over 200 MB if all 1,000 routers have the longest names.

## Pasted text and exit codes

LF, CRLF, a lone CR, a vertical tab, a form feed, U+0085, U+2028 and U+2029 each end one line of a
script, in `--also` too, and where lines are counted for a mistake. Bytes that aren't UTF-8 end no
line.

`play` prints the script with an LF after each line. Like an error message, it escapes control
codes, marks that change the direction of text, and bytes that aren't UTF-8, as in `# \x1b[8m`.
Tabs, backslashes and letters such as é stay as typed.

The program exits with 0 whatever the verdicts. For a mistake in the command or the script, or
anything beyond a limit, it exits with 2 and prints nothing on standard output. If its output was
lost, it exits with 3 (101 for `--help`). A closed pipe, as in `| head`, ends it quietly with 141.

## What's proved

`stet prove` shows that these rules hold for every script once it has been read, and for every run
that finishes, with or without a peek.

### The routers follow their rules

- On the circle, the comparison is the ARPANET's. Of two different numbers, exactly one wins.
- Plain numbers can't form a circle, even with flushes, and no circle includes a number from the
  lollipop's straight run.
- A copy gives way only to one that beats it, unless the script flips it or reboots its router, or it
  has a plain number and dies of age. A router is only left with no copy by a reboot or by age.

### All three schemes face the same events

- The report is made from one run for each scheme. Each starts with the script's routers, source and
  number, and meets every event once, at its tick and in order, and no others. A time limit that
  would cut off an event is refused.
- A flip changes just those bits of that router's copy, or is noted as missed. A reboot wipes that
  router's copy, and `reboot all` wipes every one.
- A line is cut, or a router patched, exactly when the latest remedy for it says so.
- Nothing waits on a cut line, and nothing is read from one. A restored line starts with one update
  waiting from each end that holds a copy, and restoring a working one changes nothing. A cut or a
  restore changes no router and no other line.
- A patched router takes nothing from what it reads, and doesn't answer it. A patch changes no copy
  and no queue.

### The results are true

- The report says ENDLESS only if the script is over and the run ended with a locked loop. A network
  with a locked loop still has an update waiting after any number of further ticks, whatever is cut
  or patched elsewhere, unless a new event intervenes.
- A storm's circle is real. Each of its updates beats the one before it, and the first beats the
  last. A router on the locked loop took them one after another, and each is still waiting on that
  loop when the run ends.
- A drained run's tick is the first with empty queues, from the last event on, and an undecided run
  had no such tick. An overloaded run's tick is the last with empty queues.
- The peaks that are worked out for the chart cover every tick once, and each is the most updates
  that were waiting after one of its ticks.
- A peek prints how many updates were waiting at the end of its tick, in the run that's reported. If
  it's drained with updates waiting, and only then, it ends by saying when the queues were empty.
- A peek prints ENDLESS only if a loop was locked then, and no event was still to come. Its other
  verdicts follow the rule above, for the ticks and events up to then. At the last tick it has the
  run's verdict, and past that it's refused.

### The limits hold

- No run goes beyond the limits on routers, lines, events and ticks. The time limit that the program
  chooses is within them too, and still leaves 200 ticks after the last event.
- No event is dropped to fit. A script that's accepted has as many events as `at` lines, and no line
  that was found too long.
- At most 4,006 bytes of a script's line are kept from one read to the next.

## What's only tested

Everything else is only tested, by `stet test --scripts`. That includes reading the command and the
script, joining the routers up as it says, and the printing, except where a rule above says what's
printed. The tests of the whole command are in src/command/, with a file for each subject.

Generated scripts are run through the command, and each line that it prints is checked against a
separate, slow model (src/model.tests and src/screen.tests). They have 1 to 10 routers that needn't
be connected, up to 18 events as late as tick 306, and the default lifetime or one of up to 240.

- The model checks how a script is read, how its lines are wired into queues, and which line a `cut`
  or a `restore` names.
- It checks which update a router reads next, what a reboot does to the queues, the source's timers,
  and how long a flush lasts.
- It checks which runs are called overloaded, that such a run's tick is no earlier than the last
  event, and that a storm on a circle is never one of them.
- It checks who has the latest news and since when, and the counts of cut lines, of patched routers
  and of routers with updates waiting.
- It checks where a circle's updates began. The program also checks, on every call, that the router
  named came by such an update without reading it.
- It checks the printed chart, the circle's table, `--watch` and the rest of the wording, and that
  the source's timer sent whatever is waiting at a drained peek.

Generated scripts also test three things without the model.

- Storms are found: given time, runs on a circle all drain or are proven endless. Some of those
  storms outlive a cut or a patch, on one line or round a ring.
- `--peek` leaves the rest of the output as it was, and once the script is over, it finds a storm
  whenever a run that stopped at that tick would.
- Following an undecided verdict's advice leads to a verdict.

Splitting a script into lines, control codes, commas in numbers, and the lengths of lines and names
have generated tests of their own. A name's length is also checked whenever a router is added.

Fixed examples cover mistakes, shapes other than lines and rings, and the printed number of laps. On
both sides of each limit, they check that a script within it is accepted with its whole network, and
how one beyond it is refused.
