// The text that describes a run. Nodes and rounds are numbered from 1 here.
import ./blend { Blend }
import ./common_area { Proposal, omitting, polygon_of }
import ./fraction { Fraction }
import ./group { NodeId }
import ./mix { Mix, Source }
import ./node { Move }
import ./plan { Plan }
import ./polygon { Polygon }
import ./simulation { Council, Outcome }
import ./spread { spread }

pub type Notation = percentages | fractions

pub fn opening(council: Council, rounds: Size, tolerance: Fraction, notation: Notation) -> Text {
  nodes = council.group.size.with_noun("node", "nodes")
  liars = council.group.liars.with_noun("liar", "liars")
  duration = rounds.with_noun("round", "rounds")
  var lines: List<Text> = [
    "{nodes}, allowing for {liars}: {duration} to agree within {tolerance} in every share.",
    "A mix is (reservoirs, groundwater, desalination), and ~ marks a rounded number.",
    "",
    "Proposals",
  ]

  for id, planner in council.planners {
    role: Text = if planner.lie is some(lie) { "  liar: {lie.word}" } else { "" }
    lines.push(row("node {id + 1}", "{notation.mix(planner.mix)}{role}"))
  }

  lines.push(row("honest polygon", notation.polygon(honest_polygon(council))))
  lines.join("\n")
}

// Nodes that heard the same proposals and made the same move share a paragraph.
pub fn polygons(council: Council, outcome: Outcome, round: Size, notation: Notation) -> Text {
  var movers = Map<Move, List<NodeId>>()
  for id in council.honest_ids() {
    movers.get_or_insert(outcome.nodes[id].moves[round], []).push(id)
  }

  var lines: List<Text> = ["", "Round {round + 1}"]
  for move, ids in movers {
    lines.push("  As {if ids.size == 1 { "node" } else { "nodes" }} {numbered(ids)} heard it")
    for line in move_rows(move, council.group.liars, notation) { lines.push("  {line}") }
  }

  mixes = movers.map((move, _) => move.mix)
  lines.push("  The honest mixes now differ by {notation.share(spread(mixes))}")
  lines.join("\n")
}

fn move_rows(move: Move, liars: Size, notation: Notation) -> List<Text> {
  var rows = proposal_rows(move.view, notation)
  if liars > 0 {
    for kept in omitting(move.view, liars) {
      omitted = move.view.filter(proposal => not kept.has(proposal))
      rows.push(row("without {authors(omitted)}", notation.polygon(polygon_of(kept))))
    }
  }

  rows.push(row("common area", notation.polygon(move.area)))
  note = if move.mix == move.middle { "" } else { "  shortened" }
  rows.push(row("new mix", "{notation.mix(move.mix)}{note}"))
  rows
}

// Nodes that proposed the same mix share a row.
fn proposal_rows(proposals: [Proposal], notation: Notation) -> List<Text> {
  proposals
    .group_by(proposal => proposal.mix)
    .map((mix, alike) => row("from {authors(alike)}", notation.mix(mix)))
}

// The final mixes are given in both notations.
pub fn closing(council: Council, outcome: Outcome) -> Text {
  var lines: List<Text> = ["", "Final mixes"]
  for id in council.honest_ids() {
    mix = outcome.nodes[id].mix
    lines.push(row("node {id + 1}", "{mix.percentages()} = {mix}"))
  }

  mixes = council.honest_ids().map(id => outcome.nodes[id].mix)
  lines.push(row("differ by", "{spread(mixes).percent()} = {spread(mixes)}"))

  supported = honest_polygon(council)
  is_supported = mixes.all(mix => supported.contains(mix))
  lines.push(row("honest polygon", if is_supported { "holds them all" } else { "MISSES SOME" }))

  (messages, elapsed) = (outcome.messages.with_commas(), outcome.elapsed_ms.with_commas())
  lines.push(row("network", "{messages} messages in {elapsed} simulated ms"))
  lines.join("\n")
}

// The plan is given in both notations, and its blends in fractions.
pub fn adoption(plan: Plan, notation: Notation) -> Text {
  var lines: List<Text> = ["", "Plan in steps of {Fraction.of(1, plan.steps)}"]
  lines += proposal_rows(plan.proposals, notation)
  if not plan.missing.is_empty() { lines.push(row("missing", numbered(plan.missing))) }
  lines.push(row("backed area", notation.polygon(plan.area)))
  if plan.current is some(current) {
    mark = if current.is_backed { "" } else { "  not backed" }
    lines.push(row("current", "{notation.mix(current.mix)}{mark}"))
  }

  note = if plan.is_in_steps() { "" } else { "  not in steps" }
  lines.push(row("adopt", "{plan.mix.percentages()} = {plan.mix}{note}"))
  if plan.current is some(current) {
    lines.push(row("change", notation.change(current.mix, plan.mix)))
  }

  lines.push(row("off the aim by", notation.share(plan.gap)))
  for blend in plan.blends { lines.push(row("blend", recipe(blend))) }
  lines.join("\n")
}

fn recipe(blend: Blend) -> Text {
  blend.portions
    .map(portion => "{portion.weight} of node {portion.proposal.author + 1}")
    .join(" + ")
}

fn honest_polygon(council: Council) -> Polygon {
  Polygon.around(council.honest_ids().map(id => council.planners[id].mix))
}

fn Notation.share(self, share: Fraction) -> Text {
  match self {
    :percentages => share.percent()
    :fractions => "{share}"
  }
}

fn Notation.mix(self, mix: Mix) -> Text {
  match self {
    :percentages => mix.percentages()
    :fractions => "{mix}"
  }
}

fn Notation.change(self, current: Mix, adopted: Mix) -> Text {
  if adopted == current { return "none" }

  changes = Source.all.map(source => @signed_share(adopted.change_from(current, source)))
  "({changes.join(", ")})"
}

fn Notation.signed_share(self, share: Fraction) -> Text {
  match self {
    :percentages => share.signed_percent()
    :fractions => share.signed_text()
  }
}

fn Notation.polygon(self, polygon: Polygon) -> Text {
  polygon.corners.map(corner => @mix(corner)).join(" ")
}

fn authors(proposals: [Proposal]) -> Text { numbered(proposals.map(proposal => proposal.author)) }

fn numbered(ids: [NodeId]) -> Text { ids.map(id => "{id + 1}").join(",") }

fn row(label: Str, value: Str) -> Text { "  {label.pad_end(15)} {value}" }
