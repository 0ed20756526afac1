// The text that describes a run. Nodes and rounds are numbered from 1 here.
import ./fraction { Fraction }
import ./group { NodeId }
import ./mix { Mix, spread }
import ./node { Move }
import ./polygon { Polygon }
import ./safe_area { Proposal, omitting, polygon_of }
import ./simulation { Council, Outcome }

pub type Notation = percentages | fractions

pub fn opening(council: Council, rounds: Size, tolerance: Fraction, notation: Notation) -> Text {
  nodes = council.group.size.with_noun("node", "nodes")
  liars = council.group.liars.with_noun("liar", "liars")
  duration = rounds.with_noun("round", "rounds")
  var lines: List<Text> = [
    "{nodes}, allowing for {liars}: {duration} to agree within {tolerance} in every share.",
    "A mix is (reservoirs, groundwater, desalination), and ~ marks a rounded number.",
    "",
    "Proposals",
  ]

  for id, planner in council.planners {
    role: Text = if planner.lie is some(lie) { "  liar: {lie.word}" } else { "" }
    lines.push(row("node {id + 1}", "{notation.mix(planner.mix)}{role}"))
  }

  lines.push(row("honest polygon", notation.polygon(honest_polygon(council))))
  lines.join("\n")
}

// Nodes that heard the same proposals and made the same move share a paragraph.
pub fn polygons(council: Council, outcome: Outcome, round: Size, notation: Notation) -> Text {
  var movers = Map<Move, List<NodeId>>()
  for id in council.honest_ids() {
    movers.get_or_insert(outcome.nodes[id].moves[round], []).push(id)
  }

  var lines: List<Text> = ["", "Round {round + 1}"]
  for move, ids in movers {
    lines.push("  As {if ids.size == 1 { "node" } else { "nodes" }} {numbered(ids)} heard it")
    for line in move_rows(move, council.group.liars, notation) { lines.push("  {line}") }
  }

  mixes = movers.map((move, _) => move.mix)
  lines.push("  The honest mixes now differ by {notation.share(spread(mixes))}")
  lines.join("\n")
}

fn move_rows(move: Move, liars: Size, notation: Notation) -> List<Text> {
  var rows = List<Text>()
  for mix, alike in move.view.group_by(proposal => proposal.mix) {
    rows.push(row("from {authors(alike)}", notation.mix(mix)))
  }

  if liars > 0 {
    for kept in omitting(move.view, liars) {
      omitted = move.view.filter(proposal => not kept.has(proposal))
      rows.push(row("without {authors(omitted)}", notation.polygon(polygon_of(kept))))
    }
  }

  rows.push(row("common area", notation.polygon(move.area)))
  note = if move.mix == move.middle { "" } else { "  shortened" }
  rows.push(row("new mix", "{notation.mix(move.mix)}{note}"))
  rows
}

// The final mixes are given in both notations.
pub fn closing(council: Council, outcome: Outcome) -> Text {
  var lines: List<Text> = ["", "Final mixes"]
  for id in council.honest_ids() {
    mix = outcome.nodes[id].mix
    lines.push(row("node {id + 1}", "{mix.percentages()} = {mix}"))
  }

  mixes = council.honest_ids().map(id => outcome.nodes[id].mix)
  lines.push(row("differ by", "{spread(mixes).percent()} = {spread(mixes)}"))

  supported = honest_polygon(council)
  is_supported = mixes.all(mix => supported.contains(mix))
  lines.push(row("honest polygon", if is_supported { "holds them all" } else { "MISSES SOME" }))

  (messages, elapsed) = (outcome.messages.with_commas(), outcome.elapsed_ms.with_commas())
  lines.push(row("network", "{messages} messages in {elapsed} simulated ms"))
  lines.join("\n")
}

fn honest_polygon(council: Council) -> Polygon {
  Polygon.around(council.honest_ids().map(id => council.planners[id].mix))
}

fn Notation.share(self, share: Fraction) -> Text {
  match self {
    :percentages => share.percent()
    :fractions => "{share}"
  }
}

fn Notation.mix(self, mix: Mix) -> Text {
  match self {
    :percentages => mix.percentages()
    :fractions => "{mix}"
  }
}

fn Notation.polygon(self, polygon: Polygon) -> Text {
  polygon.corners.map(corner => @mix(corner)).join(" ")
}

fn authors(proposals: [Proposal]) -> Text { numbered(proposals.map(proposal => proposal.author)) }

fn numbered(ids: [NodeId]) -> Text { ids.map(id => "{id + 1}").join(",") }

fn row(label: Str, value: Str) -> Text { "  {label.pad_end(15)} {value}" }
