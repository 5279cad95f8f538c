// Checks the caller's tables, and arranges them as a rulebook. It's a part of that module, so that
// no other code can make one or see inside it.

part of rulebook

// Checks the tables, and compiles them.
export fn compile(tables: Tables) -> Rulebook fails BadTables {
  claim if succeeds { result.tables() == tables and is_unambiguous(tables) }

  products = Names.new(:product, tables.products)
  authorities = Names.new(:authority, tables.authorities.map(authority => authority.name))
  refuse_repeats(:district, tables.districts.map(district => district.name))

  ordered = bottom_first(tables.taxes)
  taxes = Names.new(:tax, ordered.map(tax => tax.name))
  schedules = ordered.map(tax => {
    schedule(tax, tables.authorities[authorities.position(tax.authority)], products)
  })

  proof schedules_are_ready(schedules, ordered, taxes, tables)
  var districts = Map<Text, Jurisdiction>()
  for at, district in tables.districts {
    invariant every done in tables.districts[..at] { districts.has(done.name) }

    districts[district.name] = jurisdiction(district, taxes, schedules, proof_only(tables))
  }

  Rulebook { products: products.positions, schedules, districts, source: proof_only(tables) }
}

fn schedule(tax: Tax, authority: Authority, products: Names) -> Schedule fails BadTables {
  proved require authority.name == tax.authority and has_no_repeats(tax.on_top_of)
  claim if succeeds {
    result.tax == tax and result.authority == authority and result.is_faithful(products.names)
  }

  Schedule {
    name: tax.name,
    authority,
    on_top_of: Set.of(tax.on_top_of),
    rates: rates_of(tax),
    exemptions: exemptions_of(tax, products),
    thresholds: thresholds_of(tax, products),
    tax: proof_only(tax),
  }
}

fn rates_of(tax: Tax) -> Timeline<Millionths> fails BadTables {
  claim if succeeds {
    every day: Date { result.value_on(day) == rate_on(tax, day) }
  }

  entries = tax.rates.map(rate => Entry<Millionths> { period: rate.period, value: rate.millionths })
  spec rows = entries
  rates = timeline(tax, entries)
  prove every day: Date { rates.value_on(day) == rate_on(tax, day) } by {
    rates_are_kept(rates, rows, tax, day)
  }

  rates
}

fn exemptions_of(tax: Tax, products: Names) -> ByProduct<Exempt> fails BadTables {
  claim if succeeds {
    every day: Date {
      every id: ProductId { exempts(result, tax, products.names, id, day) }
    }
  }

  rows = tax.exemptions.map(row => {
    (some(products.position(row.product)), Entry { period: row.period, value: Exempt {} })
  })

  by_product(tax, rows)
}

fn thresholds_of(tax: Tax, products: Names) -> ByProduct<Cutoff> fails BadTables {
  claim if succeeds {
    every day: Date {
      every id: ProductId { limits(result, tax, products.names, id, day) }
    }
  }

  rows = tax.thresholds.map(row => {
    cutoff = Cutoff { unit_price: row.unit_price, taxed: row.taxed }
    (row.product.map(name => products.position(name)), Entry { period: row.period, value: cutoff })
  })

  by_product(tax, rows)
}

fn by_product<T: Owned + Copy>(tax: Tax, rows: [(ProductId?, Entry<T>)]) -> ByProduct<T>
    fails BadTables {
  claim if succeeds {
    every key: ProductId? {
      every day: Date { result.holds(rows, key, day) }
    }
  }

  var groups = Map<ProductId?, List<Entry<T>>>()
  for at, (product, entry) in rows {
    invariant every key: ProductId? {
      identical(groups.get(key) else [], entries_for(rows[..at], key))
    }

    groups.get_or_insert(product, []).push(entry)
  }

  var timelines = Map<ProductId?, Timeline<T>>()
  for product, group in groups {
    invariant every key: ProductId? {
      timelines.has(key) == (groups.has(key) and not _rest.has(key))
    }

    invariant every key, each in timelines { is_permutation(each.entries, entries_for(rows, key)) }

    timelines[product] = timeline(tax, group)
  }

  made = ByProduct { timelines }
  prove every key: ProductId? {
    every day: Date { made.holds(rows, key, day) }
  } by {
    rows_are_kept(made, rows, key, day)
  }

  made
}

fn timeline<T: Owned + Copy>(tax: Tax, take entries: List<Entry<T>>) -> Timeline<T>
    fails BadTables {
  claim if succeeds { is_permutation(result.entries, old entries) }

  Timeline<T>.new(entries) catch problem {
    match problem {
      :backward(first) => fail BadTables.backward(Row { tax: tax.name, first })
      :overlapping(first) => fail BadTables.overlapping(Row { tax: tax.name, first })
    }
  }
}

// Returns the taxes in an order that puts each after those that it's charged on top of.
fn bottom_first(taxes: [Tax]) -> List<Tax> fails BadTables {
  claim if succeeds { has_no_repeats(taxes.map(tax => tax.name)) }
  claim if succeeds {
    every at, tax in result { taxes.has(tax) and rests_on_earlier(result, at) }
  }

  claim if succeeds {
    every tax in result { has_no_repeats(tax.on_top_of) }
  }

  names = Names.new(:tax, taxes.map(tax => tax.name))
  var edges = List<(Int, Int)>()
  for at, tax in taxes {
    invariant every done in 0..at {
      every lower in taxes[done].on_top_of { has_edge(edges, done, lower, names) }
    }

    refuse_repeats(:tax, tax.on_top_of)
    for lower in tax.on_top_of { edges.push((at, names.position(lower))) }
  }

  needs = graph.Graph.from_edges(taxes.size, edges) else panic("more than 2^30 taxes or layers")
  order = needs.reverse_toposort() catch cycle {
    at = cycle.nodes.first() else panic("a cycle has a tax")
    fail :circular((taxes.get(at) else panic("a cycle has only taxes")).name)
  }

  ordered = order.map(at => taxes[at])
  prove every at in 0..order.size { rests_on_earlier(ordered, at) } by {
    prove every lower in ordered[at].on_top_of {
      any k in 0..at { ordered[k].name == lower }
    } by {
      prove has_edge(edges, Int(order[at]), lower, names)
    }
  }

  ordered
}

// `taxes` and `schedules` are both bottom first.
fn jurisdiction(
  district: District,
  taxes: Names,
  schedules: [Schedule],
  tables: ProofOnly<Tables>,
) -> Jurisdiction fails BadTables {
  proved require are_ready(schedules, taxes, tables)
  claim if succeeds {
    result.is_made_of(schedules) and result.source.is_district(district, tables)
  }

  refuse_repeats(:tax, district.taxes)
  charged = district.taxes.map(name => taxes.position(name))
  prove every at, each in charged {
    each < schedules.size and schedules[each].name == district.taxes[at]
  }

  owed = authorities_of(charged, schedules)
  authorities = owed.keys()
  spec listed = charged
  order = charged.sorted()
  spec source = Place { taxes: order.map(at => schedules[at].tax), authorities }
  proof is_whole_district(source, district, listed, order, schedules, taxes, tables)

  var layers = List<Layer>(), placed = Map<Text, Size>()
  for done, at in order {
    invariant layers.size == done and are_stacked(layers, authorities.size)
    invariant every layer in layers { layer.depth <= done }
    invariant is_index(placed, source.taxes[..done].map(tax => tax.name))
    invariant every i, layer in layers { layer.is_for(source.taxes[i], source, schedules) }

    tax = schedules[at]
    on_top_of = positions_of(tax.on_top_of, placed)
    proof lower_taxes_are_placed(source, done, placed, tax.on_top_of, on_top_of)
    depth = 1 + (on_top_of.map(lower => layers[lower].depth).max() else 0)
    authority = owed.position(tax.authority) else never
    placed[tax.name] = layers.size
    layers.push(Layer { schedule: at, authority, on_top_of, depth })
  }

  depth = layers.map(layer => layer.depth).max() else 0
  Jurisdiction {
    authorities,
    layers,
    scale: scale_for(depth),
    depth: proof_only(depth),
    source: proof_only(source),
  }
}

// Returns the positions of those names that have one, in no particular order. It goes through the
// smaller of the two, since a tax can be on top of every district's, and a district can have many.
fn positions_of(names: Set<Text>, placed: Map<Text, Size>) -> List<Size> {
  proved require is_one_to_one(placed)
  claim are_positions_of(result, names, placed)

  if names.size <= placed.size {
    names.filter_map(name => placed.get(name))
  } else {
    placed.filter_map((name, at) => if names.has(name) { at } else { none })
  }
}

// Returns the authorities of some of the schedules, in the order that those first name them.
fn authorities_of(charged: [Size], schedules: [Schedule]) -> Set<Authority> {
  proved require every at in charged { at < schedules.size }
  claim lists_authorities(result.keys(), charged, schedules)

  Set.of(charged.map(at => schedules[at].authority))
}
