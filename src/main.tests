// These tests run the real main on a simulated machine.
import server/scenarios { CommandResult, run_command, start_command }

fn with_tool(scene: fn()) { scenarios.run(main, autostart: false, scene) }

const four_plans = "60%,30%,10% 20%,60%,20% 30%,20%,50% 1/2,0.1,40%"

fn refusal(message: Str) -> CommandResult {
  CommandResult { exit_code: 2, stderr: "blend: {message}\n" }
}

test "two camps meet halfway, and the liar has no pull" with scenarios {
  with_tool(() => {
    run = run_command("1,0,0 1,0,0 0,1,0 0,1,0 stubborn:0,0,1 --network steady")
    expect run.exit_code == 0 and run.stderr == ""
    for node in 1..=4 {
      expect run.stdout.contains("node {node}          (50%, 50%, 0%) = (1/2, 1/2, 0)\n")
    }
  })
}

// The polygons in this file were checked by hand.
const two_camps: Str = embed "../test/two_camps.out"

test "nodes that heard different proposals each show their polygons" with scenarios {
  with_tool(() => {
    expect run_command("1,0,0 1,0,0 0,1,0 0,1,0 stubborn:0,0,1 --tolerance 0.7 --exact")
      == CommandResult { stdout: two_camps }
  })
}

test "every round is printed, in percentages by default" with scenarios {
  with_tool(() => {
    printed = run_command("{four_plans} stubborn:0,0,1").stdout
    expect printed.count("\nRound ") == 13
    expect printed.contains("    without 4       (0%, 0%, 100%) (60%, 30%, 10%) (20%, 60%, 20%)\n")
  })
}

test "nine nodes that are kept apart finish, in numbers of under 100 digits" with scenarios {
  with_tool(() => {
    plans = [
      "stubborn:25%,50%,25% 0%,50%,50% forger:25%,0%,75% 25%,0%,75% 50%,0%,50%",
      "25%,75%,0% 0%,100%,0% 0%,25%,75% 75%,25%,0%",
    ].join(" ")

    // The looser tolerance comes first, so that runaway digits fail before they can hang the test.
    for tolerance in ["5%", "0.1%"] {
      run = run_command("{plans} --liars 2 --seed 9 --tolerance {tolerance}")
      (_, some(closing)) = run.stdout.cut_text("Final mixes") else panic("the run finishes")
      for number in closing.split_in(ascii_set(" /")) { expect number.size < 100 }
    }
  })
}

test "a group that's too small is refused" with scenarios {
  with_tool(() => {
    expect run_command(four_plans) == refusal("allowing for 1 liar takes at least 5 nodes, not 4")
    expect run_command("{four_plans} {four_plans} --liars 2")
      == refusal("allowing for 2 liars takes at least 9 nodes, not 8")
    expect run_command("{four_plans} --liars 0").exit_code == 0
    expect run_command("{four_plans} silent:1,0,0 forger:1,0,0")
      == refusal("more nodes are marked as liars than --liars 1 allows for")
  })
}

test "a bad proposal is named" with scenarios {
  with_tool(() => {
    expect run_command("1,0,0 33%,33%,33%")
      == refusal("proposal 2: the shares add up to 99/100, not 1")
    expect run_command("1,0") == refusal("proposal 1: expected three shares, as in 50%,30%,20%")
    expect run_command("silent") == refusal("proposal 1: expected three shares, as in 50%,30%,20%")
    expect run_command("1,1,-1")
      == refusal("proposal 1: a share is a number from 0 to 1, written as in 1/4, 0.25 or 25%")
    expect run_command("sly:1,0,0")
      == refusal("proposal 1: the kinds of liar are silent, stubborn, two-faced, forger")
  })
}

test "bad options are refused" with scenarios {
  with_tool(() => {
    for tolerance in ["0", "5", "1/0", "small"] {
      expect run_command("1,0,0 --liars 0 --tolerance {tolerance}")
        == refusal("--tolerance has to be above 0 and at most 1, as in 1/1000 or 0.1%")
    }

    for options in [
      "--liars -1",
      "--liars 9223372036854775807",
      "--liars 72057594037927936",
      "--network fast",
    ] {
      run = run_command("{four_plans} 1,0,0 {options}")
      expect run.exit_code == 2 and run.stdout == ""
    }

    expect run_command("").exit_code == 2
    expect run_command("--help").stdout.contains("usage")
  })
}

test "the same command prints the same run" with scenarios {
  with_tool(() => {
    command = "{four_plans} forger:0,0,1 --tolerance 1/2"
    expect run_command(command) == run_command(command)
    expect run_command(command) != run_command("{command} --seed 2")
  })
}

test "a reader that goes away ends the tool with 141" with scenarios {
  with_tool(() => {
    process = start_command("1,0,0 --liars 0")
    process.close_output()
    expect process.wait_for_exit(1m) == 141
  })
}
