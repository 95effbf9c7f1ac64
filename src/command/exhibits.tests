// The scripts that come with the program, and whether their stories are true.
import server/scenarios { CommandResult, run_command }
import /src/main { verdicts, with_tool }

test "list gives each exhibit's name and title" with scenarios {
  expected = """
    1980         Three copies of one update, and each looks newer than the last.
    amnesia      What the lollipop's straight run is for: a source that forgets its number.
    last-number  What flushing is for, and what plain numbers cost: they can run out.
    left-behind  What aging is for: a source whose own number slips back.
    near-miss    The same damage as in 1980, but the bits never come back.
    off-and-on   Turning it off and on again only works if everyone does it at once.
    quarantine   Unplugging the faulty router, one tick too late.
    the-patch    What ended the real storm: a patch that makes routers ignore the updates.

    """
  with_tool(() => {
    expect run_command("list") == CommandResult { stdout: expected }
  })
}

test "show prints an exhibit's script" with scenarios {
  expected = """
    # The same damage as in 1980, but the bits never come back.
    #
    # Every router takes 8 for the newest number, and that's the end of it. A storm needs all three
    # copies on the move, in the order in which they beat each other.
    network arpanet
    source BBN 44
    at 5 flip HARV 2  # 44 becomes 40
    at 5 flip HARV 5  # 40 becomes 8

    """
  with_tool(() => {
    expect run_command("show near-miss") == CommandResult { stdout: expected }
  })
}

// The first word of each scheme's verdict, and whether its latest news reached every router.
fn outcomes(arguments: Str) -> Text {
  summaries = verdicts(arguments).map(paragraph => {
    word = paragraph.words().get(1) else panic("a paragraph begins with a scheme and a verdict")
    if paragraph.contains("news is missing") { "{word} stale" } else { "{word}" }
  })

  summaries.join(" | ")
}

test "each exhibit goes as its story says" with scenarios {
  with_tool(() => {
    expect outcomes("play 1980") == "ENDLESS, | ENDLESS, | drained."
    expect outcomes("play near-miss") == "drained. | drained. | drained."
    expect outcomes("play off-and-on") == "drained. | drained. | drained."
    expect outcomes("play amnesia") == "drained. stale | drained. | drained."
    expect outcomes("play left-behind") == "drained. stale | drained. stale | drained."
    expect outcomes("play last-number") == "drained. | drained. | drained."
    expect outcomes("play last-number -t 40") == "drained. | drained. | drained. stale"
    expect outcomes("play quarantine") == "ENDLESS, | ENDLESS, | drained. stale"
    expect outcomes("play the-patch") == "drained. | drained. | drained."
    expect run_command("list").stdout.lines().size == 8
  })
}

test "the quarantine is just one tick too late, and the first patch comes off too soon"
    with scenarios {
  with_tool(() => {
    expect outcomes("play 1980 -a 'at 9 cut HARV BBN' -a 'at 9 cut HARV CARN'")
      == "drained. | drained. | drained. stale"
    expect outcomes("play 1980 -a 'at 80 patch all' -a 'at 90 unpatch all'")
      == "ENDLESS, | ENDLESS, | drained."
  })
}

test "a visitor can try remedies on an exhibit" with scenarios {
  with_tool(() => {
    expect outcomes("play 1980 --also 'at 80 reboot HARV' -a 'at 160 reboot BBN'")
      .starts_with("ENDLESS")
    expect outcomes("play 1980 --also 'at 80 reboot all'") == "drained. | drained. | drained."
  })
}

test "an exhibit's script can be run as one's own" with scenarios {
  with_tool(() => {
    for row in run_command("list").stdout.lines() {
      (name, _) = row.cut(' ')
      text = run_command("show {name}").stdout
      expect text.ends_with("\n")  // or else it would run into a line from --also
      expect run_command("play {name}").stdout
        == "{text}\n{run_command("run -", input: text).stdout}"
    }
  })
}

test "the quarantine's whole report" with scenarios {
  expected = """
    All three schemes face one script: 6 events on 13 routers and 17 lines, for 300 ticks.
    It ends with 2 lines cut and 0 routers patched.

    Most updates waiting in queues
      ticks  circle              lollipop            plain
       1-30   90 ██▏              90 ██▏               8 ▎
      31-60  155 ███▌            155 ███▌              0
      61-90  216 ████▉           216 ████▉            13 ▍
     91-120  282 ██████▍         282 ██████▍           0
    121-150  352 ████████        352 ████████          0
    151-180  419 █████████▌      419 █████████▌       13 ▍
    181-210  482 ██████████▉     482 ██████████▉       0
    211-240  544 ████████████▎   544 ████████████▎     2 ▏
    241-270  587 █████████████▎  587 █████████████▎   13 ▍
    271-300  622 ██████████████  622 ██████████████    0

    circle: ENDLESS, and proven so. Router UCSB last went round this circle:
        tick 289  #8 beats #44   28 ahead  001000, damaged in HARV at tick 5
        tick 293  #40 beats #8   32 ahead  101000, damaged in HARV at tick 5
        tick 297  #44 beats #40   4 ahead  101100, the original
      The updates waiting between UCSB and SRI run 13 whole laps ahead of those two routers.
      Each one that they take is sent back again, so they can never catch up.
      Updates are waiting for 9 of 13 routers.
      Every router has had the latest news since the start.

    lollipop: ENDLESS, and proven so. Router UCSB last went round this circle:
        tick 289  #8 beats #44   28 ahead  001000, damaged in HARV at tick 5
        tick 293  #40 beats #8   32 ahead  101000, damaged in HARV at tick 5
        tick 297  #44 beats #40   4 ahead  101100, the original
      The updates waiting between UCSB and SRI run 13 whole laps ahead of those two routers.
      Each one that they take is sent back again, so they can never catch up.
      Updates are waiting for 9 of 13 routers.
      Every router has had the latest news since the start.

    plain: drained. The queues were empty at tick 10.
      The source refreshes its update every 80 ticks, so that it doesn't age out.
      The latest news is missing at 1 of 13 routers.

    """
  with_tool(() => {
    input = run_command("show quarantine").stdout
    expect run_command("run -", input: input) == CommandResult { stdout: expected }
  })
}

test "the patch's whole report" with scenarios {
  expected = """
    All three schemes face one script: 8 events on 13 routers and 17 lines, for 500 ticks.

    Most updates waiting in queues
      ticks  circle              lollipop            plain
       1-50  113 ███████▉        113 ███████▉          8 ▋
     51-100  160 ███████████▏    160 ███████████▏      3 ▎
    101-150  182 ████████████▋   182 ████████████▋     0
    151-200  202 ██████████████  202 ██████████████    3 ▎
    201-250   15 █▏               15 █▏                3 ▎
    251-300    0                   0                   0
    301-350    0                   0                  15 █▏
    351-400    0                   0                   3 ▎
    401-450    0                   0                  15 █▏
    451-500    0                   0                  15 █▏

    circle: drained. The queues were empty at tick 280.
      Every router has had the latest news since the start.

    lollipop: drained. The queues were empty at tick 280.
      Every router has had the latest news since the start.

    plain: drained. The queues were empty at tick 280.
      The source refreshes its update every 80 ticks, so that it doesn't age out.
      Every router has had the latest news since tick 323.

    """
  with_tool(() => {
    input = run_command("show the-patch").stdout
    expect run_command("run -", input: input) == CommandResult { stdout: expected }
  })
}

test "amnesia's whole output, with the lollipop watched" with scenarios {
  expected = """
    # What the lollipop's straight run is for: a source that forgets its number.
    #
    # The source reboots and starts counting again, while the others still hold its update 20. On the
    # circle it can't tell that 20 is a ghost of its former self. On a straight run it can, and jumps to
    # 21.
    network ring 8
    source 1 20
    at 5 reboot 1

    The numbers that each router took under lollipop (* damaged there, + issued there, x a flush)
    tick         1   2   3   4   5   6   7   8
       0        20  20  20  20  20  20  20  20
       5  +-64 +21   ·   ·   ·   ·   ·   ·   ·
       7         ·  21   ·   ·   ·   ·   ·  21
       8         ·   ·  21   ·   ·   ·  21   ·
       9         ·   ·   ·  21   ·  21   ·   ·
      10         ·   ·   ·   ·  21   ·   ·   ·

    All three schemes face one script: 1 event on 8 routers and 8 lines, for 20 ticks.

    Most updates waiting in queues
    ticks  circle            lollipop          plain
      1-2  0                 0                 0
      3-4  0                 0                 0
      5-6  5 ██████████████  5 ██████████████  5 ██████████████
      7-8  0                 5 ██████████████  5 ██████████████
     9-10  0                 4 ███████████▎    4 ███████████▎
    11-12  0                 0                 0
    13-14  0                 0                 0
    15-16  0                 0                 0
    17-18  0                 0                 0
    19-20  0                 0                 0

    circle: drained. The queues were empty at tick 7.
      The latest news is missing at 8 of 8 routers.

    lollipop: drained. The queues were empty at tick 11.
      Every router has had the latest news since tick 10.

    plain: drained. The queues were empty at tick 11.
      The source refreshes its update every 80 ticks, so that it doesn't age out.
      Every router has had the latest news since tick 10.

    """
  with_tool(() => {
    expect run_command("play amnesia --watch lollipop --ticks 20")
      == CommandResult { stdout: expected }
  })
}

test "the last number's whole output, with plain numbers watched" with scenarios {
  expected = """
    # What flushing is for, and what plain numbers cost: they can run out.
    #
    # A flip takes one copy from 31 to 63. A circle just carries on to 0. With plain numbers, the source
    # has to flush its update from every router, and its news waits until the flush has expired.
    network star 6
    source 2 31
    at 5 flip 5 5  # at router 5, 31 becomes 63
    at 15 send

    The numbers that each router took under plain (* damaged there, + issued there, x a flush)
    tick    1     2    3    4    5    6
       0   31    31   31   31   31   31
       5    ·     ·    ·    ·  *63    ·
       6   63     ·    ·    ·    ·    ·
       7    ·  +x63   63   63    ·   63
       8  x63     ·    ·    ·    ·    ·
       9    ·     ·  x63  x63  x63  x63
      47    ·    +0    ·    ·    ·    ·
      48    0     ·    ·    ·    ·    ·
      49    ·     ·    0    0    0    0

    All three schemes face one script: 2 events on 6 routers and 5 lines, for 60 ticks.

    Most updates waiting in queues
    ticks  circle       lollipop     plain
      1-6  5 ████████▊  5 ████████▊  5 ████████▊
     7-12  4 ███████    4 ███████    8 ██████████████
    13-18  5 ████████▊  5 ████████▊  2 ███▌
    19-24  2 ███▌       2 ███▌       0
    25-30  0            0            0
    31-36  0            0            0
    37-42  0            0            0
    43-48  0            0            5 ████████▊
    49-54  0            0            4 ███████
    55-60  0            0            0

    circle: drained. The queues were empty at tick 21.
      Every router has had the latest news since tick 17.

    lollipop: drained. The queues were empty at tick 21.
      Every router has had the latest news since tick 17.

    plain: drained. The queues were empty at tick 15.
      The source refreshes its update every 80 ticks, so that it doesn't age out.
      Every router has had the latest news since tick 49.

    """
  with_tool(() => {
    expect run_command("play last-number -w plain -t 60") == CommandResult { stdout: expected }
  })
}
