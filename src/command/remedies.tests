// Whole reports of runs in which lines are cut and routers are patched.
import server/scenarios { CommandResult, run_command }
import /src/main { with_tool }

test "a router behind a cut line misses the news until it's restored" with scenarios {
  input = """
    network line 3
    at 1 send
    at 1 restore 1 2
    at 3 cut 3 2
    at 4 cut 2 3
    at 4 send
    at 6 reboot 3
    at 8 restore 2 3
    """
  expected = """
    The numbers that each router took under circle (* damaged there, + issued there, x a flush)
    tick   1  2  3
       0   0  0  0
       1  +1  ·  ·
       2   ·  1  ·
       4  +2  ·  ·
       5   ·  2  ·
       8   ·  ·  2

    All three schemes face one script: 7 events on 3 routers and 2 lines, for 10 ticks.

    Most updates waiting in queues
    ticks  circle            lollipop          plain
        1  1 ███████         1 ███████         1 ███████
        2  2 ██████████████  2 ██████████████  2 ██████████████
        3  0                 0                 0
        4  1 ███████         1 ███████         1 ███████
        5  1 ███████         1 ███████         1 ███████
        6  0                 0                 0
        7  0                 0                 0
        8  1 ███████         1 ███████         1 ███████
        9  0                 0                 0
       10  0                 0                 0

    circle: drained. The queues were empty at tick 9.
      Every router has had the latest news since tick 8.

    lollipop: drained. The queues were empty at tick 9.
      Every router has had the latest news since tick 8.

    plain: drained. The queues were empty at tick 9.
      The source refreshes its update every 80 ticks, so that it doesn't age out.
      Every router has had the latest news since tick 8.

    """
  with_tool(() => {
    expect run_command("run - --ticks 10 --watch circle", input: input)
      == CommandResult { stdout: expected }
  })
}

test "a patched source still issues, and floods a flip" with scenarios {
  input = """
    network line 3
    source 1 20
    at 1 patch 1
    at 2 reboot 1
    at 4 flip 1 5
    at 8 unpatch all
    at 8 patch 3
    """
  expected = """
    The numbers that each router took under plain (* damaged there, + issued there, x a flush)
    tick    1   2   3
       0   20  20  20
       2   +0   ·   ·
       4  *32   ·   ·
       5    ·  32   ·
       6    ·   ·  32

    All three schemes face one script: 5 events on 3 routers and 2 lines, for 10 ticks.
    It ends with 0 lines cut and 1 router patched.

    Most updates waiting in queues
    ticks  circle            lollipop   plain
        1  0                 0          0
        2  1 ███████         1 ███████  1 ███████
        3  0                 0          0
        4  1 ███████         1 ███████  1 ███████
        5  2 ██████████████  0          2 ██████████████
        6  1 ███████         0          1 ███████
        7  0                 0          0
        8  0                 0          0
        9  0                 0          0
       10  0                 0          0

    circle: drained. The queues were empty at tick 8.
      Every router has had the latest news since tick 6.

    lollipop: drained. The queues were empty at tick 8.
      The latest news is missing at 2 of 3 routers.

    plain: drained. The queues were empty at tick 8.
      The source refreshes its update every 80 ticks, so that it doesn't age out.
      Every router has had the latest news since tick 6.

    """
  with_tool(() => {
    expect run_command("run - --ticks 10 --watch plain", input: input)
      == CommandResult { stdout: expected }
  })
}

test "a storm whose routers are all patched isn't endless, however much is waiting" with scenarios {
  expected = """
    All three schemes face one script: 5 events on 13 routers and 17 lines, for 85 ticks.
    It ends with 0 lines cut and 13 routers patched.

    Most updates waiting in queues
    ticks  circle              lollipop            plain
      1-9   32 ██▉              32 ██▉               8 ▊
    10-18   57 █████            57 █████             0
    19-27   80 ███████          80 ███████           0
    28-36   87 ███████▋         87 ███████▋          0
    37-45  109 █████████▋      109 █████████▋        0
    46-54  127 ███████████▏    127 ███████████▏      0
    55-63  147 ████████████▉   147 ████████████▉     0
    64-72  153 █████████████▌  153 █████████████▌    0
    73-81  160 ██████████████  160 ██████████████    3 ▍
    82-85  130 ███████████▍    130 ███████████▍      0

    circle: undecided. Time ran out with 106 updates waiting.
      That doesn't settle anything. Try a higher --ticks.
      Every router has had the latest news since the start.

    lollipop: undecided. Time ran out with 106 updates waiting.
      That doesn't settle anything. Try a higher --ticks.
      Every router has had the latest news since the start.

    plain: drained. The queues were empty at tick 81.
      The source refreshes its update every 80 ticks, so that it doesn't age out.
      Every router has had the latest news since the start.

    """
  with_tool(() => {
    input = run_command("show 1980").stdout
    expect run_command("run - -t 85 -a 'at 80 patch all'", input: input)
      == CommandResult { stdout: expected }
  })
}

test "a storm crosses a restored line, and outlives a patch of the router where it began"
    with scenarios {
  input = """
    network line 4
    source 4 44
    at 1 cut 2 3
    at 5 flip 1 2
    at 5 flip 1 5
    at 5 flip 1 5
    at 5 flip 1 2
    at 50 restore 2 3
    at 80 patch 1
    """
  expected = """
    All three schemes face one script: 7 events on 4 routers and 3 lines, for 200 ticks.
    It ends with 0 lines cut and 1 router patched.

    Most updates waiting in queues
      ticks  circle             lollipop           plain
       1-20   4 ████             4 ████             4 ████
      21-40   3 ███              3 ███              0
      41-60  12 ████████████    12 ████████████     0
      61-80  14 ██████████████  14 ██████████████   1 █
     81-100  14 ██████████████  14 ██████████████   2 ██
    101-120  13 █████████████   13 █████████████    0
    121-140  13 █████████████   13 █████████████    0
    141-160  13 █████████████   13 █████████████    1 █
    161-180  13 █████████████   13 █████████████    2 ██
    181-200  13 █████████████   13 █████████████    0

    circle: ENDLESS, and proven so. Router 2 last went round this circle:
        tick 195  #40 beats #8   32 ahead  101000, damaged in 1 at tick 5
        tick 197  #44 beats #40   4 ahead  101100, the original
        tick 199  #8 beats #44   28 ahead  001000, damaged in 1 at tick 5
      The updates waiting between 2 and 3 run 2 whole laps ahead of those two routers.
      Each one that they take is sent back again, so they can never catch up.
      Updates are waiting for 3 of 4 routers.
      Every router has had the latest news since the start.

    lollipop: ENDLESS, and proven so. Router 2 last went round this circle:
        tick 195  #40 beats #8   32 ahead  101000, damaged in 1 at tick 5
        tick 197  #44 beats #40   4 ahead  101100, the original
        tick 199  #8 beats #44   28 ahead  001000, damaged in 1 at tick 5
      The updates waiting between 2 and 3 run 2 whole laps ahead of those two routers.
      Each one that they take is sent back again, so they can never catch up.
      Updates are waiting for 3 of 4 routers.
      Every router has had the latest news since the start.

    plain: drained. The queues were empty at tick 83.
      The source refreshes its update every 80 ticks, so that it doesn't age out.
      The latest news is missing at 1 of 4 routers.

    """
  with_tool(() => {
    expect run_command("run - --ticks 200", input: input) == CommandResult { stdout: expected }
  })
}

test "a run whose remedies are all undone doesn't mention them" with scenarios {
  input = """
    network ring 4
    lifetime 40
    at 1 cut 2 3
    at 1 patch 4
    at 45 flip 4 0
    at 50 restore 3 2
    at 55 unpatch 4
    """
  expected = """
    All three schemes face one script: 5 events on 4 routers and 4 lines, for 100 ticks.

    Most updates waiting in queues
     ticks  circle         lollipop       plain
      1-10  0              0              0
     11-20  0              0              2 ███████
     21-30  0              0              1 ███▌
     31-40  0              0              2 ███████
     41-50  3 ██████████▌  3 ██████████▌  2 ███████
     51-60  0              0              2 ███████
     61-70  0              0              4 ██████████████
     71-80  0              0              2 ███████
     81-90  0              0              4 ██████████████
    91-100  0              0              2 ███████

    circle: drained. The queues were empty at tick 55.
      Every router has had the latest news since the start.

    lollipop: drained. The queues were empty at tick 55.
      Every router has had the latest news since the start.

    plain: drained. The queues were empty at tick 55.
      The source's timer has sent more since, and the run ended with 2 updates waiting.
      The source refreshes its update every 20 ticks, so that it doesn't age out.
      Every router has had the latest news since tick 61.
      At tick 45, router 4 held no copy for the flip to damage.

    """
  with_tool(() => {
    expect run_command("run - --ticks 100", input: input) == CommandResult { stdout: expected }
  })
}
