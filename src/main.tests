// These tests run the real main on a simulated machine.
import server/scenarios { CommandResult, run_command, start_command }

const four_proposals = "60%,30%,10% 20%,60%,20% 30%,20%,50% 1/2,0.1,40%"
const one_stubborn = "{four_proposals} stubborn:0,0,1"
const one_steady_round = "{one_stubborn} --network steady --tolerance 0.7"
const one_silent = "55%,30%,15% silent:0,0,1 40%,45%,15% 45%,25%,30% 35%,35%,30%"

// Only the liar wants any desalination.
const two_camps = "1,0,0 1,0,0 0,1,0 0,1,0 stubborn:0,0,1"

// The only mixes in whole percentages between these camps are their own.
const far_camps = "90%,5%,5% 90%,5%,5% 90%,5%,5% 11%,47%,42% 11%,47%,42% 11%,47%,42%"

// Its plan isn't in steps, and lies on the backed area's edge.
const nearest_on_edge =
  "48%,19%,33% 57%,38%,5% 40%,26%,34% 34%,36%,30% 54%,36%,10% --tolerance 0.7 --plan 1%"

const outputs = embed "../test/outputs/"

fn with_tool(scene: fn()) { scenarios.run(main, autostart: false, scene) }

// Each case is a name and a command, which has to print exactly what test/outputs/NAME.out has.
fn check_outputs(cases: [(Text, Text)]) {
  (name, command) = each(cases)
  (_, bytes) = outputs.first_where(((file, _)) => file == "{name}.out") else panic("no such output")
  stdout = bytes.utf8() else panic("an output is text")
  with_tool(() => { expect run_command(command) == CommandResult { stdout } })
}

fn refusal(message: Str) -> CommandResult {
  CommandResult { exit_code: 2, stderr: "blend: {message}\n" }
}

// The rounds

test "two camps meet halfway, and the liar has no pull" with scenarios {
  with_tool(() => {
    run = run_command("{two_camps} --network steady")
    expect run.exit_code == 0 and run.stderr == ""
    for node in 1..=4 {
      expect run.stdout.contains("node {node}          (50%, 50%, 0%) = (1/2, 1/2, 0)\n")
    }
  })
}

test "nodes that heard different proposals each show their polygons" with scenarios {
  // The polygons in this output were checked by hand.
  check_outputs([("two_camps", "{two_camps} --tolerance 0.7 --exact")])
}

test "the rounds show what each kind of liar got the nodes to hear" with scenarios {
  honest = "55%,30%,15% 40%,45%,15% 45%,25%,30% 35%,35%,30%"
  check_outputs([
    ("two_rounds", "{one_stubborn} --tolerance 0.49"),
    ("two_faced", "{honest} two-faced:0,0,1 --network steady --tolerance 1/2 --exact --exact"),
    ("forger", "forger:1,0,0 {honest} --network jittery --seed 3 --tolerance 0.7"),
  ])
}

test "a tolerance of 1 takes no rounds" with scenarios {
  check_outputs([("no_rounds", "{four_proposals} silent:0,0,1 --tolerance 1")])
}

test "a long mix is marked where a node had room to shorten it" with scenarios {
  long = "0.123456789012345678901,0,0.876543210987654321099"
  check_outputs([
    ("shortened", "1/2,1/2,0 0,1/3,2/3 {long} 2/3,0,1/3 silent:1,0,0 --tolerance 0.7 --exact"),
  ])
}

test "every round is printed, in percentages by default" with scenarios {
  with_tool(() => {
    printed = run_command(one_stubborn).stdout
    expect printed.count("\nRound ") == 13
    expect printed.contains("    without 4       (0%, 0%, 100%) (60%, 30%, 10%) (20%, 60%, 20%)\n")
  })
}

test "nine nodes that are kept apart finish, in numbers of under 100 digits" with scenarios {
  with_tool(() => {
    proposals = [
      "stubborn:25%,50%,25% 0%,50%,50% forger:25%,0%,75% 25%,0%,75% 50%,0%,50%",
      "25%,75%,0% 0%,100%,0% 0%,25%,75% 75%,25%,0%",
    ].join(" ")

    // The looser tolerance comes first, so that runaway digits fail before they can hang the test.
    for tolerance in ["5%", "0.1%"] {
      run = run_command("{proposals} --liars 2 --seed 9 --tolerance {tolerance}")
      (_, some(closing)) = run.stdout.cut_text("Final mixes") else panic("the run finishes")
      for number in closing.split_in(ascii_set(" /")) { expect number.size < 100 }
    }
  })
}

test "the same command prints the same run" with scenarios {
  with_tool(() => {
    command = "{four_proposals} forger:0,0,1 --tolerance 1/2"
    expect run_command(command) == run_command(command)
    expect run_command(command) != run_command("{command} --seed 2")
  })
}

// The plan

test "a plan follows the final mixes, in place of the rounds" with scenarios {
  check_outputs([
    ("one_liar", "{one_stubborn} --plan 1%"),

    // A silent liar is listed as missing, and --exact applies to the plan.
    ("silent_liar", "{one_silent} --exact --plan 1/20"),

    // With one of two liars missing, one node is still in doubt.
    (
      "two_liars",
      "50%,30%,20% 30%,50%,20% silent:1,0,0 40%,20%,40% 62%,28%,10% stubborn:0,1,0 "
        + "35%,35%,30% 55%,10%,35% 44%,44%,12% --liars 2 --plan 2%",
    ),

    // Nodes with the same proposal share a row, but not a blend.
    (
      "same_proposal",
      "50%,30%,20% 45%,40%,15% 50%,30%,20% 60%,25%,15% 35%,35%,30% 40%,25%,35% 55%,15%,30% "
        + "--network jittery --seed 4 --plan 0.05",
    ),

    // A tie goes to less desalination.
    ("tie", "0,0,1 0,1,0 1,0,0 --liars 0 --plan 1/2"),
  ])
}

test "a mix in steps is adopted unless it's over two steps worse than the nearest" with scenarios {
  check_outputs([
    (
      "in_steps_nearby",
      "70%,20%,10% 70%,20%,10% 45%,30%,25% 55%,25%,20% 50%,30%,20% --tolerance 0.7 --plan 2%",
    ),
    ("nearest_on_edge", nearest_on_edge),

    // The camps adopt the mix where they met.
    ("thin_area", "{far_camps} --plan 1%"),
  ])
}

test "an area with no mix in steps gives its nearest mix" with scenarios {
  check_outputs([
    ("none_in_steps", "{one_steady_round} --plan 25%"),

    // In this sliver, that's the mix that was agreed on.
    ("agreed_mix", "41%,24%,35% 48%,40%,12% 53%,37%,10% 41%,23%,36% 54%,30%,16% --plan 2%"),
  ])
}

test "a plan leaves the opening and the final mixes as they were" with scenarios {
  with_tool(() => {
    command = "{four_proposals} forger:0,0,1 --network jittery --tolerance 1/4"
    paragraphs =
      run_command(command).stdout.split_text("\n\n").filter(text => not text.starts_with("Round"))
    expect run_command("{command} --plan 1").stdout
      .starts_with("{paragraphs.join("\n\n")}\nPlan in steps of 1\n")
  })
}

// The current mix

test "a current mix is kept one step from the plan, and changed at two or more" with scenarios {
  check_outputs([
    ("kept", "{one_stubborn} --plan 1% --current 41%,22%,37%"),
    ("changed", "{one_stubborn} --plan 1% --current 40%,22%,38%"),
    ("far_current", "{far_camps} --plan 1% --current 90%,5%,5%"),

    // It needn't be in whole steps.
    ("kept_not_in_steps", "{one_silent} --plan 5% --current 43%,33%,24%"),
    ("rounded_change", "{one_silent} --plan 5% --current 1/3,1/3,1/3"),

    // --exact applies to the current mix and the change.
    ("exact_kept", "{one_silent} --exact --plan 1/20 --current 1/2,0.3,20%"),
    ("exact_change", "{one_steady_round} --exact --plan 5% --current 0,1/5,4/5"),
  ])
}

test "a current mix that isn't backed is marked, with or without --exact" with scenarios {
  check_outputs([
    ("not_backed", "{one_steady_round} --plan 5% --current 35%,15%,50%"),
    ("tiny_change", "{one_stubborn} --plan 1% --current 42.0001%,20.5%,37.4999%"),
    (
      "exact_not_backed",
      "55%,28%,17% 41%,36%,23% 41%,48%,11% 43%,27%,30% 36%,37%,27% "
        + "--exact --plan 2% --current 42%,36%,22%",
    ),
  ])
}

test "a current mix that isn't backed is changed, even by one step" with scenarios {
  with_tool(() => {
    expect run_command("{two_camps} --network steady --plan 2% --current 49%,49%,2%").stdout
      .contains("  change          (+1%, +1%, -2%)\n")

    // This one is in the honest polygon, but the nodes can't know that.
    expect run_command("{one_stubborn} --plan 1% --current 43%,22%,35%").stdout
      .contains("  change          (-1%, 0%, +1%)\n")
  })
}

test "a plan on an edge is kept as its fractions, but not once it's rounded" with scenarios {
  with_tool(() => {
    command = "{nearest_on_edge} --current"
    expect run_command("{command} 389/850,128/425,41/170").stdout.contains("change          none\n")
    expect run_command("{command} 45.76%,30.12%,24.12%").stdout.contains("  not backed\n")
  })
}

// Refusals and exit codes

test "a group that's too small is refused" with scenarios {
  with_tool(() => {
    expect run_command(four_proposals)
      == refusal("allowing for 1 liar takes at least 5 nodes, not 4")
    expect run_command("{four_proposals} {four_proposals} --liars 2")
      == refusal("allowing for 2 liars takes at least 9 nodes, not 8")
    expect run_command("{four_proposals} --liars 0").exit_code == 0
    expect run_command("{four_proposals} silent:1,0,0 forger:1,0,0")
      == refusal("more nodes are marked as liars than --liars 1 allows for")
  })
}

test "a bad proposal is named" with scenarios {
  with_tool(() => {
    expect run_command("1,0,0 33%,33%,33%")
      == refusal("proposal 2: the shares add up to 99/100, not 1")
    expect run_command("1,0") == refusal("proposal 1: expected three shares, as in 50%,30%,20%")
    expect run_command("silent") == refusal("proposal 1: expected three shares, as in 50%,30%,20%")
    expect run_command("1,1,-1")
      == refusal("proposal 1: a share is a number from 0 to 1, written as in 1/4, 0.25 or 25%")
    expect run_command("sly:1,0,0")
      == refusal("proposal 1: the kinds of liar are silent, stubborn, two-faced, forger")
  })
}

test "bad options are refused" with scenarios {
  with_tool(() => {
    for tolerance in ["0", "5", "1/0", "small"] {
      expect run_command("1,0,0 --liars 0 --tolerance {tolerance}")
        == refusal("--tolerance has to be above 0 and at most 1, as in 1/1000 or 0.1%")
    }

    for options in [
      "--liars -1",
      "--liars 9223372036854775807",
      "--liars 72057594037927936",
      "--network fast",
    ] {
      run = run_command("{four_proposals} 1,0,0 {options}")
      expect run.exit_code == 2 and run.stdout == ""
    }

    expect run_command("").exit_code == 2
    expect run_command("--help").stdout.contains("usage")
  })
}

test "a step has to be 1/K, for K from 1 to 10,000" with scenarios {
  with_tool(() => {
    for step in ["3%", "0", "2", "2/3", "1/10001", "1/18446744073709551617", "1/0", "-1%", "fine"] {
      expect run_command("{one_stubborn} --plan {step}")
        == refusal("--plan has to be 1/K for a whole K from 1 to 10,000, as in 1/20 or 5%")
    }

    for (step, printed) in [("100%", "1"), ("2/6", "1/3"), ("0.01%", "1/10000")] {
      run = run_command("1,0,0 --liars 0 --plan {step}")
      expect run.stdout.contains("\nPlan in steps of {printed}\n")
      expect run.stdout.ends_with("  blend           1 of node 1\n")
    }

    expect run_command("--help").stdout.contains("--plan STEP")
  })
}

test "a plan is refused if there are no rounds" with scenarios {
  with_tool(() => {
    expect run_command("{one_stubborn} --tolerance 1 --plan 1%")
      == refusal("--plan needs at least one round, so --tolerance has to be below 1")
  })
}

test "--current is refused without --plan, or unless it's a mix with no liar's word"
    with scenarios {
  with_tool(() => {
    expect run_command("{one_stubborn} --current 40%,22%,38%") == refusal("--current needs --plan")
    expect run_command("{one_stubborn} --current 1,0") == refusal("--current needs --plan")
    expect run_command("{one_stubborn} --plan 1% --current 33%,33%,33%")
      == refusal("--current: the shares add up to 99/100, not 1")
    expect run_command("{one_stubborn} --plan 1% --current 1,0")
      == refusal("--current: expected three shares, as in 50%,30%,20%")
    for text in ["stubborn:0,0,1", "-1,1,1", "1/0,0,0"] {
      expect run_command("{one_stubborn} --plan 1% --current {text}")
        == refusal("--current: a share is a number from 0 to 1, written as in 1/4, 0.25 or 25%")
    }

    expect run_command("--help").stdout.contains("--current MIX")
  })
}

test "of several faults, a refusal names the first" with scenarios {
  (arguments, named) = each(
    ("1,0 --tolerance 0", "proposal 1: expected three shares"),
    ("silent:1,0,0 forger:0,0,1 --tolerance 0", "at least 5 nodes"),
    ("{four_proposals} silent:1,0,0 forger:0,0,1", "marked as liars"),
    ("{one_stubborn} --tolerance 0", "--tolerance has to be above 0"),
    ("{one_stubborn} --tolerance 1", "--plan needs at least one round"),
    ("{one_stubborn}", "--plan has to be 1/K"),
  )
  with_tool(() => {
    run = run_command("--current 1,0 --plan 3% {arguments}")
    expect run.exit_code == 2 and run.stdout == "" and run.stderr.contains(named)
  })
}

test "an option that takes a value is refused if it's given twice" with scenarios {
  with_tool(() => {
    for (name, options) in [
      ("--current", "--plan 1% --current 41%,22%,37% --current 1,0,0"),
      ("--current", "--current 1,0,0 --plan 1% --current=1,0,0"),
      ("--plan", "--plan 1% --plan 1%"),
      ("--liars", "--liars 1 --liars 1"),
      ("--tolerance", "--tolerance 1% --tolerance 1/2"),
      ("--network", "--network=hostile --network steady"),
      ("--seed", "--seed 1 --exact --seed 1"),
    ] {
      run = run_command("{one_stubborn} {options}")
      expect run.exit_code == 2 and run.stdout == ""
      expect run.stderr.contains("{name} was given twice")
    }
  })
}

test "--exact takes no value, so it may be repeated" with scenarios {
  with_tool(() => {
    run = run_command("1,0,0 --liars 0 --exact --exact")
    expect run.exit_code == 0 and run == run_command("1,0,0 --liars 0 --exact")
  })
}

test "a reader that goes away ends the tool with 141" with scenarios {
  with_tool(() => {
    process = start_command("1,0,0 --liars 0")
    process.close_output()
    expect process.wait_for_exit(1m) == 141
  })
}
