// blend [OPTIONS] PROPOSAL...
//
// Reads the planners' proposals from the command line, simulates their nodes, and prints the run.
import cli
import io
import system
import ./agreement { areas_overlap }
import ./fraction { Fraction }
import ./grid { Steps }
import ./group { smallest_group }
import ./liar { Lie }
import ./middle { rounds_needed, spread_after }
import ./mix { Mix }
import ./network { Delays }
import ./plan { Request }
import ./printout
import ./simulation { Council, Planner, ends_within_more }

// Simulates planning nodes that agree on a water supply mix, though some of them may lie.
//
// Each PROPOSAL is one node's shares of reservoirs, groundwater and desalination, which add up to
// one, as in 1/2,0.3,20%. To make the node a liar, put silent:, stubborn:, two-faced: or forger: in
// front.
data Options {
  proposals: Proposals,
  liars: Size = 1,             // how many liars the nodes allow for
  tolerance: Text = "1%",      // how far the final mixes may differ in any share
  network: Delays = :hostile,  // how messages are delayed
  seed: Int = 1,               // decides the delays and the forgeries
  exact: Bool,                 // print the polygons in fractions, not percentages
  plan: Text?,                 // print one plan in steps such as 5%, and not the rounds
  current: Text?,              // the mix in force, which --plan keeps if backed and within a step
}

Options is cli.Cli {
  proposals as "PROPOSAL",
  tolerance as "--tolerance SHARE",
  network as "--network",
  plan as "--plan STEP",
  current as "--current MIX"
}

type Proposals = List<Text> where it.size > 0

type Invalid { message: Text }

// `name` says which argument is at fault.
fn parse_mix(text: Str, name: Str) -> Mix {
  Mix.parse(text) catch e {
    reason: Text = match e {
      :not_three_shares => "expected three shares, as in 50%,30%,20%"
      :not_a_share => "a share is a number from 0 to 1, written as in 1/4, 0.25 or 25%"
      :wrong_total(total) => "the shares add up to {total}, not 1"
    }

    fail Invalid { message: "{name}: {reason}" }
  }
}

fn parse_planner(text: Str, number: Int) -> Planner {
  (prefix, rest) = text.cut(':')
  lie = Lie.all.first_where(kind => kind.word == prefix)
  if rest is not none and lie is none {
    words = Lie.all.map(kind => kind.word).join(", ")
    fail Invalid { message: "proposal {number}: the kinds of liar are {words}" }
  }

  mix = parse_mix(rest else text, "proposal {number}")
  Planner { mix, lie: if rest is none { none } else { lie } }
}

fn parse_council(proposals: [Text], liars: Size) -> Council {
  var planners = List<Planner>()
  for at, text in proposals { planners.push(parse_planner(text, at + 1)) }

  Council(planners, liars) catch refusal {
    message: Text = match refusal {
      :too_few_nodes => {
        stated = liars.with_noun("liar", "liars")
        "allowing for {stated} takes at least {smallest_group(liars)} nodes, not {proposals.size}"
      }
      :too_many_liars => "more nodes are marked as liars than --liars {liars} allows for"
    }

    fail Invalid { message }
  }
}

fn parse_tolerance(text: Str) -> Fraction {
  if Fraction.parse(text) is some(tolerance)
      and not tolerance.numerator.is_zero()
      and not tolerance.exceeds(Fraction.of(1, 1)) {
    return tolerance
  }

  fail Invalid { message: "--tolerance has to be above 0 and at most 1, as in 1/1000 or 0.1%" }
}

fn parse_steps(text: Str, rounds: Size) -> Steps {
  if rounds == 0 {
    fail Invalid { message: "--plan needs at least one round, so --tolerance has to be below 1" }
  }

  if Fraction.parse(text.trim()) is some(step)
      and step.numerator.to_int() == 1
      and step.denominator.to_int() is some(count)
      and Steps.of(count) is some(steps) {
    return steps
  }

  fail Invalid { message: "--plan has to be 1/K for a whole K from 1 to 10,000, as in 1/20 or 5%" }
}

// Returns none if no plan was asked for.
fn parse_request(options: Options, rounds: Size) -> Request? {
  if options.plan is none and options.current is not none {
    fail Invalid { message: "--current needs --plan" }
  }

  steps = parse_steps(try options.plan, rounds)
  Request { steps, current: options.current.map(text => parse_mix(text, "--current")) }
}

// It can't reach a clock, a file or fresh random numbers, so the same options print the same run.
fn run(options: Options) uses Console {
  // Final mixes are never printed unless they're within the tolerance.
  claim before printout.closing(council, outcome) {
    last parse_tolerance returned tolerance and council.ends_within(outcome, tolerance.value())
  }

  council = parse_council(options.proposals, options.liars)
  tolerance = parse_tolerance(options.tolerance)
  rounds = rounds_needed(tolerance)
  request = parse_request(options, rounds)
  notation: printout.Notation = if options.exact { :fractions } else { :percentages }
  Console.print(printout.opening(council, rounds, tolerance, notation))

  outcome = council.run(rounds, options.network, options.seed)
  if request is none {
    for round in 0..rounds {
      Console.print(printout.polygons(council, outcome, round, notation))
    }
  }

  // There were enough rounds, so the check is only for the step that isn't proved.
  prove if areas_overlap(council.roster(outcome.nodes, rounds)) {
    council.ends_within(outcome, tolerance.value())
  } by {
    ends_within_more(council, outcome, spread_after(rounds), tolerance.value())
  }

  if not council.has_agreed(outcome, tolerance) {
    panic("the final mixes are within the tolerance")
  }

  Console.print(printout.closing(council, outcome))
  if request is some(asked) {
    Console.print(printout.adoption(council.adopted_plan(outcome, asked), notation))
  }
}

fn main() -> u8 {
  options = cli.read<Options>("blend", reject_repeats: true) catch e { return cli.report(e) }
  run(options) catch e {
    return io.report(2, "blend: {system.unquoted_line(e.message)}")
  }

  0
}
