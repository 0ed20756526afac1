// Why a blend's weights give exactly its mix.
part of blend

// How much of the source there is in those amounts of the ingredients' parts.
spec fn supplied(amounts: [Integer], ingredients: [Mix], source: Source) -> Int {
  amount = amounts.last() else return 0
  ingredient = ingredients.last() else return 0
  supplied(amounts[..amounts.size - 1], ingredients[..ingredients.size - 1], source)
    + amount.value() * part_of(ingredient.parts, source)
}

spec fn make_batches(amounts: [Integer], ingredients: [Mix], batches: Int, mix: Mix) -> Bool {
  amounts.size == ingredients.size and every source: Source {
    supplied(amounts, ingredients, source) == batches * part_of(mix.parts, source)
  }
}

// Each portion's weight is its ingredient's share of the whole.
spec fn are_weighed(
  portions: [Portion],
  amounts: [Integer],
  ingredients: [Mix],
  whole: Int,
) -> Bool {
  whole > 0
    and amounts.size == portions.size
    and ingredients.size == portions.size
    and every at, portion in portions {
      portion.proposal.mix == ingredients[at] and portion.weight.value()
        .equals(Ratio { above: amounts[at].value() * ingredients[at].parts.total(), below: whole })
    }
}

proof fn weights_give_mix(
  blend: Blend,
  amounts: [Integer],
  ingredients: [Mix],
  batches: Int,
  mix: Mix,
) {
  require 1 <= amounts.size <= 3, batches > 0, every amount in amounts { amount.value() > 0 }
  require make_batches(amounts, ingredients, batches, mix)
  require are_weighed(blend.portions, amounts, ingredients, batches * mix.parts.total())
  claim blend.gives(mix)

  whole = batches * mix.parts.total()
  prove every at, portion in blend.portions { portion.weight.value().above > 0 } by {
    stays_positive(
      portion.weight.value(),
      amounts[at].value(),
      ingredients[at].parts.total(),
      whole,
    )
  }

  weights_add_up(blend.portions, amounts, ingredients, whole)
  prove total_supplied(amounts, ingredients) == whole

  prove every source: Source { blended(blend.portions, source).equals(mix.takes(source)) } by {
    shares_add_up(blend.portions, amounts, ingredients, whole, source)
    cancel(blended(blend.portions, source), batches, part_of(mix.parts, source), mix.parts.total())
  }
}

spec fn total_supplied(amounts: [Integer], ingredients: [Mix]) -> Int {
  supplied(amounts, ingredients, :reservoirs)
    + supplied(amounts, ingredients, :groundwater)
    + supplied(amounts, ingredients, :desalination)
}

proof fn weights_add_up(portions: [Portion], amounts: [Integer], ingredients: [Mix], whole: Int) {
  require are_weighed(portions, amounts, ingredients, whole)
  claim total_weight(portions)
    .equals(Ratio { above: total_supplied(amounts, ingredients), below: whole })

  if portions.size > 0 {
    at = portions.size - 1
    weights_add_up(portions[..at], amounts[..at], ingredients[..at], whole)
    add_over(
      whole,
      total_weight(portions[..at]),
      total_supplied(amounts[..at], ingredients[..at]),
      portions[at].weight.value(),
      amounts[at].value() * ingredients[at].parts.total(),
    )
  }
}

proof fn shares_add_up(
  portions: [Portion],
  amounts: [Integer],
  ingredients: [Mix],
  whole: Int,
  source: Source,
) {
  require are_weighed(portions, amounts, ingredients, whole)
  claim blended(portions, source)
    .equals(Ratio { above: supplied(amounts, ingredients, source), below: whole })

  if portions.size > 0 {
    at = portions.size - 1
    (weight, share) = (portions[at].weight.value(), ingredients[at].takes(source))
    shares_add_up(portions[..at], amounts[..at], ingredients[..at], whole, source)
    add_over(
      whole,
      blended(portions[..at], source),
      supplied(amounts[..at], ingredients[..at], source),
      weight.times(share),
      amounts[at].value() * share.above,
    )
  }
}

proof fn stays_positive(weight: Ratio, amount: Int, total: Int, whole: Int) {
  require amount > 0,
    total > 0,
    whole > 0,
    weight.equals(Ratio { above: amount * total, below: whole })
  claim weight.above > 0
}

proof fn add_over(whole: Int, a: Ratio, above_a: Int, b: Ratio, above_b: Int) {
  require whole > 0,
    a.equals(Ratio { above: above_a, below: whole }),
    b.equals(Ratio { above: above_b, below: whole })
  claim a.plus(b).equals(Ratio { above: above_a + above_b, below: whole })
}

proof fn cancel(ratio: Ratio, factor: Int, above: Int, below: Int) {
  require factor > 0,
    below > 0,
    ratio.equals(Ratio { above: factor * above, below: factor * below })
  claim ratio.equals(Ratio { above, below })
}

proof fn cramers_rule_in_parts(point: Vector, a: Vector, b: Vector, c: Vector) {
  claim every source: Source {
    determinant(point, b, c) * part_of(a, source)
        + determinant(a, point, c) * part_of(b, source)
        + determinant(a, b, point) * part_of(c, source)
      == determinant(a, b, c) * part_of(point, source)
  }
}
