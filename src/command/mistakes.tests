// What a visitor is told about a mistake in the command or the script.
import server/scenarios { run_command }
import /src/main { refusal, with_tool }

test "mistakes are refused" with scenarios {
  with_tool(() => {
    expect run_command("run x") == refusal("\"x\": no such file or folder")
    expect run_command("play x") == refusal("there's no exhibit called x. Try floods list")
    expect run_command("play 1981") == refusal("there's no exhibit called 1981. Try floods list")
    expect run_command("run -") == refusal("the script needs a network line or a link line")
    expect run_command("run -", input: "link a b\n at 0 send")
      == refusal("line 2 (at 0 send): a tick is a number from 1 to 9,800")
    expect run_command("run -", input: "link Zürich Bern") == refusal(
      "line 1 (link Zürich Bern): a router's name has only A to Z, digits, - and _, and isn't the word all"
    )
    expect run_command("run -", input: "network line 3\nat 5 cut 1 3\nlink 1 3\n") == refusal(
      "line 2 (at 5 cut 1 3): no network or link line above this one joins those routers"
    )
    expect run_command("run -", input: "link a b\nat 1 unplug a") == refusal(
      "line 2 (at 1 unplug a): after at TICK comes send, flip ROUTER BIT..., reboot ROUTER, reboot all, cut ROUTER ROUTER, restore ROUTER ROUTER, patch ROUTER, patch all, unpatch ROUTER or unpatch all"
    )
    expect run_command("run reboot.txt -t 1")
      == refusal("--ticks would cut off the script's event at tick 2")
    expect run_command("run reboot.txt -t 0").exit_code == 2
  })
}

test "a --ticks that cuts off an event is reported before a peek past the last tick"
    with scenarios {
  with_tool(() => {
    expect run_command("play off-and-on --ticks 100 --peek 200")
      == refusal("--ticks would cut off the script's event at tick 280")
  })
}
