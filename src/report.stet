// The text that describes a run. Nodes and rounds are numbered from 1 here.
import ./fraction { Fraction }
import ./mix { spread }
import ./polygon { Polygon }
import ./simulation { Council, Outcome }

pub fn opening(council: Council, rounds: Size, tolerance: Fraction) -> Text {
  nodes = council.group.size.with_noun("node", "nodes")
  liars = council.group.liars.with_noun("liar", "liars")
  duration = rounds.with_noun("round", "rounds")
  var lines: List<Text> = [
    "{nodes}, allowing for {liars}: {duration} to agree within {tolerance} in every share.",
    "A mix is (reservoirs, groundwater, desalination), and ~ marks a rounded number.",
    "",
    "Proposals",
  ]

  for id, planner in council.planners {
    role: Text = if planner.lie is some(lie) { "  liar: {lie.word}" } else { "" }
    lines.push(row("node {id + 1}", "{planner.mix.percentages()}{role}"))
  }

  lines.push(
    row(
      "honest polygon",
      honest_polygon(council).corners.map(corner => corner.percentages()).join(" "),
    )
  )
  lines.join("\n")
}

pub fn closing(council: Council, outcome: Outcome) -> Text {
  var lines: List<Text> = ["", "Final mixes"]
  for id in council.honest_ids() {
    mix = outcome.nodes[id].mix
    lines.push(row("node {id + 1}", "{mix.percentages()} = {mix}"))
  }

  mixes = council.honest_ids().map(id => outcome.nodes[id].mix)
  supported = honest_polygon(council)
  is_supported = mixes.all(mix => supported.contains(mix))
  lines.push(row("spread", "{spread(mixes).percent()} = {spread(mixes)}"))
  lines.push(
    row("honest polygon", if is_supported { "holds them all" } else { "DOESN'T HOLD THEM ALL" })
  )
  lines.push(
    row(
      "network",
      "{outcome.messages.with_commas()} messages in {outcome.elapsed_ms.with_commas()} ms",
    )
  )
  lines.join("\n")
}

fn honest_polygon(council: Council) -> Polygon {
  Polygon.around(council.honest_ids().map(id => council.planners[id].mix))
}

fn row(label: Str, value: Str) -> Text { "  {label.pad_end(15)} {value}" }
