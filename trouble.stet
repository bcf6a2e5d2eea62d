// The trouble spots that a check returns.

part of necks

// Why a finding breaks its rule:
// - too_close: its edges face each other at less than the rule's distance.
// - sharp_corner: they meet at a corner that's sharper than the rule's angle.
// - touching: they touch without forming a corner, so they're 0 apart.
// - uncovered: its one edge bounds a part of an inner layer that the outer layer doesn't cover.
pub type Reason = judging.Reason

// What lies between a finding's edges. For a margin, this refers to the outer layer.
pub type Medium = material | empty_space

// A pair of edges that breaks a rule. Its line goes from the first of them to the second. For a
// margin, the inner layer's edge is first.
pub data Finding { reason: Reason, between: Medium, edges: List<Edge>, line: MeasuringLine }

// Findings of one rule that adjoin each other, with the shortest of their lines. The labels are
// those of the polygons that any of the lines end on, sorted and without repeats.
pub type Spot {
  pub readonly rule: Rule,
  pub readonly line: MeasuringLine,
  pub readonly labels: List<Text>,
  pub readonly findings: List<Finding>,
}
  claim every finding in @findings { finding.ends_on_its_edges() }
  claim any finding in @findings { finding.line.measure == @line.measure }
  claim every finding in @findings { not is_shorter(finding.line.measure, @line.measure) }
  claim every finding in @findings { finding.is_under_if_said(@rule.distance()) }

Spot is Equal

Spot is Shown {
  fn text(self) -> Text {
    "{@rule}: {@printed_length()} from {@line}, at {@labels.join(", ")}"
  }
}

// A length that's under the limit mustn't be rounded up to it, or the spot would seem to pass.
fn Spot.printed_length(self) -> Text {
  (rounded, limit) = (@line.length().to_fixed(2), @rule.distance())
  if not @line.is_under(limit) { return rounded }
  whole = rounded.cut('.').0.to_u64() else panic("a length under any limit rounds to a u64")
  if whole < u64(limit) { rounded } else { "{limit - 1}.99" }
}

// A tip or a notch that its rule's allowance lets through, with the least whole allowance that
// would.
pub type ForgivenSpot { pub readonly spot: Spot, pub readonly least_allowance: Distance }
  claim @least_allowance <= @spot.rule.tip_allowance() and @spot.rule.tip_allowance() > 0
  claim every finding in @spot.findings { finding.reason is :too_close }

ForgivenSpot is Equal

ForgivenSpot is Shown {
  fn text(self) -> Text { "{@spot}, needs an allowance of {@least_allowance}" }
}
