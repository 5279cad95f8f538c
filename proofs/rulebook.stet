// How a rulebook's parts stand for the tables that it was compiled from.

part of rulebook

// Whether it gives the same answers as the rows of the tax that it was made from.
spec fn Schedule.is_faithful(self, products: [Text]) -> Bool {
  opaque
  @name == @tax.name
    and is_set_of(@on_top_of, @tax.on_top_of)
    and @authority.name == @tax.authority
    and every day: Date { @rates.value_on(day) == rate_on(@tax, day) }
    and every day: Date {
      every id: ProductId { exempts(@exemptions, @tax, products, id, day) }
    }
    and every day: Date {
      every id: ProductId { limits(@thresholds, @tax, products, id, day) }
    }
}

spec fn exempts(
  exemptions: ByProduct<Exempt>,
  tax: Tax,
  products: [Text],
  id: ProductId,
  day: Date,
) -> Bool {
  id >= products.size
    or (exemptions.value_on(id, day) is not none) == is_exempt(tax, products[id], day)
}

spec fn limits(
  thresholds: ByProduct<Cutoff>,
  tax: Tax,
  products: [Text],
  id: ProductId,
  day: Date,
) -> Bool {
  id >= products.size or thresholds.value_on(id, day) == threshold_on(tax, products[id], day)
}

// Whether it has a layer for each of its place's taxes, which is joined up as that tax says.
spec fn Jurisdiction.is_made_of(self, schedules: [Schedule]) -> Bool {
  @authorities == @source.authorities
    and @layers.size == @source.taxes.size
    and every at, layer in @layers { layer.is_for(@source.taxes[at], @source, schedules) }
}

spec fn Layer.is_for(self, tax: Tax, place: Place, schedules: [Schedule]) -> Bool {
  @schedule < schedules.size
    and schedules[@schedule].tax == tax
    and @authority < place.authorities.size
    and place.authorities[@authority].name == tax.authority
    and is_permutation(@on_top_of, place.under(tax))
}

spec fn are_stacked(layers: [Layer], authority_count: Int) -> Bool {
  every at, layer in layers {
    layer.authority < authority_count
      and layer.depth >= 1
      and every lower in layer.on_top_of { lower < at and layers[lower].depth < layer.depth }
  }
}

spec fn Layer.places(self, levy: Levy) -> Bool {
  levy.authority == @authority and levy.on_top_of == @on_top_of and levy.depth == @depth
}

spec fn ByProduct.value_on(self, product: ProductId, day: Date) -> T? {
  @value_for(some(product), day) else @value_for(none, day)
}

spec fn ByProduct.value_for(self, key: ProductId?, day: Date) -> T? {
  @timelines.get(key)?.value_on(day)
}

spec fn is_set_of(set: Set<Text>, names: [Text]) -> Bool {
  has_no_repeats(names) and every name: Text { set.has(name) == names.has(name) }
}
