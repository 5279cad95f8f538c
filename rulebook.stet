// Checks the caller's tables, and arranges them for looking up.

part proofs/rulebook

import big { Integer, power }
import graph
import time { Date }
import ./dated { Entry, Timeline }
import ./invoice { BadInvoice }
import ./law {
  Place, has_no_repeats, is_exempt, is_in_force, is_unambiguous, rate_on, threshold_for,
  threshold_on,
}
import ./names { Names, is_index, refuse_repeats }
import ./stack { Cutoff, Levy, Stack, scale_for }
import ./tables { Authority, BadTables, District, Millionths, Row, Tables, Tax }

// Compiled tables. It keeps its own copy of them, and never changes.
pub type Rulebook {
  products: Map<Text, ProductId>,
  schedules: List<Schedule>,
  districts: Map<Text, Jurisdiction>,
  source: ProofOnly<Tables>,
}
  claim is_index(@products, @source.products)
  claim every schedule in @schedules { schedule.is_faithful(@source.products) }
  claim every district in @source.districts { @districts.has(district.name) }
  claim every name, place in @districts {
    place.is_made_of(@schedules) and place.source.is_named(name, @source)
  }

// The tables that it was compiled from.
pub spec fn Rulebook.tables(self) -> Tables { @source }

pub spec fn Rulebook.has_district(self, name: Text) -> Bool { @districts.has(name) }

pub spec fn Rulebook.place(self, district: Text) -> Place {
  @districts.get(district)?.source else Place { taxes: [], authorities: [] }
}

// Whether the stack has each of a place's taxes, as it applies to a product on a day.
pub spec fn is_stack_of(stack: Stack, place: Place, product: Text, day: Date) -> Bool {
  stack.authority_count == place.authorities.size
    and stack.levies.size == place.taxes.size
    and every at, levy in stack.levies {
      is_placed(levy, place.taxes[at], place) and has_terms_of(levy, place.taxes[at], product, day)
    }
}

pub spec fn is_placed(levy: Levy, tax: Tax, place: Place) -> Bool {
  is_permutation(levy.on_top_of, place.under(tax))
    and levy.authority < place.authorities.size
    and place.authorities[levy.authority].name == tax.authority
}

pub spec fn has_terms_of(levy: Levy, tax: Tax, product: Text, day: Date) -> Bool {
  rate = rate_on(tax, day) else return false
  levy.threshold == threshold_on(tax, product, day)
    and levy.millionths == if is_exempt(tax, product, day) { 0 } else { rate }
}

// What one tax charges over time.
type Schedule {
  name: Text,
  authority: Authority,
  on_top_of: Set<Text>,
  rates: Timeline<Millionths>,
  exemptions: ByProduct<Exempt>,
  thresholds: ByProduct<Cutoff>,
  tax: ProofOnly<Tax>,
}

// The key none has the rows that are for every product.
type ByProduct<T: Owned + Copy> { timelines: Map<ProductId?, Timeline<T>> }

type Exempt {}

// A position in the tables' list of products.
type ProductId = Size

// A district's taxes, bottom first, and the authorities that they're owed to.
type Jurisdiction {
  authorities: List<Authority>,
  layers: List<Layer>,
  scale: Integer,
  depth: ProofOnly<Size>,
  source: ProofOnly<Place>,
}
  claim @scale.value() == power(1_000_000, @depth) and are_stacked(@layers, @authorities.size)
  claim every layer in @layers { layer.depth <= @depth }

// A tax in a district.
type Layer {
  schedule: Size,         // A position in the rulebook's schedules.
  authority: Size,        // A position in the district's authorities.
  on_top_of: List<Size>,  // The positions of earlier layers.
  depth: Size,            // How many taxes are in the longest chain that ends with this one.
}

// Returns those who are owed taxes in a district, in the order that its taxes first name them.
pub fn Rulebook.authorities(self, district: Str) -> [Authority] fails BadInvoice {
  claim if succeeds {
    result == @place(district).authorities and @place(district).is_named(district, @tables())
  }

  claim if fails problem {
    problem is :unknown_district(name)
      and name == district
      and every each in @tables().districts { each.name != name }
  }

  claim fails == not @has_district(district)

  @jurisdiction(district).authorities
}

// Returns the taxes that apply to a product in a district on a day.
pub fn Rulebook.stack(self, district: Str, day: Date, product: Str) -> Stack fails BadInvoice {
  claim if succeeds {
    result.is_sound() and is_stack_of(result, @place(district), product, day)
  }

  claim if succeeds { @tables().products.has(product) }
  claim if fails problem {
    match problem {
      :unknown_district(_) => not @has_district(district)
      :unknown_product(name) => name == product and not @tables().products.has(name)
      :no_rate(name) => @place(district).lacks_rate(name, day)
      :too_large | :bad_discount(_) => false
    }
  }

  place = @jurisdiction(district)
  id = @products.get(product) else fail :unknown_product(product)
  names: ProofOnly<List<Text>> = proof_only(@source.products)
  levies = place.layers.map(layer => @schedules[layer.schedule].levy(layer, day, id, names))
  prove every at in 0..levies.size { place.layers[at].places(levies[at]) }
  prove every at, levy in levies { has_terms_of(levy, place.source.taxes[at], product, day) }
  prove every at, levy in levies { is_placed(levy, place.source.taxes[at], place.source) }
  prove are_stacked(place.layers, place.authorities.size)
  Stack { levies, authority_count: place.authorities.size, scale: place.scale, depth: place.depth }
}

fn Rulebook.jurisdiction(self, district: Str) -> read Jurisdiction fails BadInvoice {
  @districts.get(district) else fail :unknown_district(district)
}

fn Schedule.levy(
  self,
  layer: Layer,
  day: Date,
  product: ProductId,
  products: ProofOnly<List<Text>>,
) -> Levy fails BadInvoice {
  proved require product < products.size and @is_faithful(products)
  claim if succeeds { has_terms_of(result, @tax, products[product], day) }
  claim if succeeds { layer.places(result) }
  claim if fails problem {
    problem == :no_rate(@tax.name) and rate_on(@tax, day) is none
  }

  rate = @rates.on(day) else fail :no_rate(@name)
  is_lifted = @exemptions.in_force(product, day) is not none
  Levy {
    authority: layer.authority,
    on_top_of: layer.on_top_of,
    millionths: if is_lifted { 0 } else { rate },
    threshold: @thresholds.in_force(product, day),
    depth: proof_only(layer.depth),
  }
}

fn ByProduct.in_force(self, product: ProductId, day: Date) -> T? {
  claim identical(result, @value_on(product, day))

  @timelines.get(some(product))?.on(day) else @timelines.get(none)?.on(day)
}

// Checks the tables, and compiles them.
export fn compile(tables: Tables) -> Rulebook fails BadTables {
  claim if succeeds { result.tables() == tables and is_unambiguous(tables) }

  products = Names.new(:product, tables.products)
  authorities = Names.new(:authority, tables.authorities.map(authority => authority.name))
  refuse_repeats(:district, tables.districts.map(district => district.name))

  ordered = bottom_first(tables.taxes)
  taxes = Names.new(:tax, ordered.map(tax => tax.name))
  schedules = ordered.map(tax => {
    schedule(tax, tables.authorities[authorities.position(tax.authority)], products)
  })

  proof schedules_are_ready(schedules, ordered, taxes, tables)
  var districts = Map<Text, Jurisdiction>()
  for at, district in tables.districts {
    invariant every done in tables.districts[..at] { districts.has(done.name) }

    districts[district.name] = jurisdiction(district, taxes, schedules, proof_only(tables))
  }

  Rulebook { products: products.positions, schedules, districts, source: proof_only(tables) }
}

fn schedule(tax: Tax, authority: Authority, products: Names) -> Schedule fails BadTables {
  proved require authority.name == tax.authority and has_no_repeats(tax.on_top_of)
  claim if succeeds {
    result.tax == tax and result.authority == authority and result.is_faithful(products.names)
  }

  Schedule {
    name: tax.name,
    authority,
    on_top_of: Set.of(tax.on_top_of),
    rates: rates_of(tax),
    exemptions: exemptions_of(tax, products),
    thresholds: thresholds_of(tax, products),
    tax: proof_only(tax),
  }
}

fn rates_of(tax: Tax) -> Timeline<Millionths> fails BadTables {
  claim if succeeds {
    every day: Date { result.value_on(day) == rate_on(tax, day) }
  }

  entries = tax.rates.map(rate => Entry<Millionths> { period: rate.period, value: rate.millionths })
  spec rows = entries
  rates = timeline(tax, entries)
  prove every day: Date { rates.value_on(day) == rate_on(tax, day) } by {
    rates_are_kept(rates, rows, tax, day)
  }

  rates
}

fn exemptions_of(tax: Tax, products: Names) -> ByProduct<Exempt> fails BadTables {
  claim if succeeds {
    every day: Date {
      every id: ProductId { exempts(result, tax, products.names, id, day) }
    }
  }

  rows = tax.exemptions.map(row => {
    (some(products.position(row.product)), Entry { period: row.period, value: Exempt {} })
  })

  by_product(tax, rows)
}

fn thresholds_of(tax: Tax, products: Names) -> ByProduct<Cutoff> fails BadTables {
  claim if succeeds {
    every day: Date {
      every id: ProductId { limits(result, tax, products.names, id, day) }
    }
  }

  rows = tax.thresholds.map(row => {
    cutoff = Cutoff { unit_price: row.unit_price, taxed: row.taxed }
    (row.product.map(name => products.position(name)), Entry { period: row.period, value: cutoff })
  })

  by_product(tax, rows)
}

fn by_product<T: Owned + Copy>(tax: Tax, rows: [(ProductId?, Entry<T>)]) -> ByProduct<T>
    fails BadTables {
  claim if succeeds {
    every key: ProductId? {
      every day: Date { result.holds(rows, key, day) }
    }
  }

  var groups = Map<ProductId?, List<Entry<T>>>()
  for at, (product, entry) in rows {
    invariant every key: ProductId? {
      identical(groups.get(key) else [], entries_for(rows[..at], key))
    }

    groups.get_or_insert(product, []).push(entry)
  }

  var timelines = Map<ProductId?, Timeline<T>>()
  for product, group in groups {
    invariant every key: ProductId? {
      timelines.has(key) == (groups.has(key) and not _rest.has(key))
    }

    invariant every key, each in timelines { is_permutation(each.entries, entries_for(rows, key)) }

    timelines[product] = timeline(tax, group)
  }

  made = ByProduct { timelines }
  prove every key: ProductId? {
    every day: Date { made.holds(rows, key, day) }
  } by {
    rows_are_kept(made, rows, key, day)
  }

  made
}

fn timeline<T: Owned + Copy>(tax: Tax, take entries: List<Entry<T>>) -> Timeline<T>
    fails BadTables {
  claim if succeeds { is_permutation(result.entries, old entries) }

  Timeline<T>.new(entries) catch problem {
    match problem {
      :backward(first) => fail BadTables.backward(Row { tax: tax.name, first })
      :overlapping(first) => fail BadTables.overlapping(Row { tax: tax.name, first })
    }
  }
}

// Returns the taxes in an order that puts each after those that it's charged on top of.
fn bottom_first(taxes: [Tax]) -> List<Tax> fails BadTables {
  claim if succeeds { has_no_repeats(taxes.map(tax => tax.name)) }
  claim if succeeds {
    every at, tax in result { taxes.has(tax) and rests_on_earlier(result, at) }
  }

  claim if succeeds {
    every tax in result { has_no_repeats(tax.on_top_of) }
  }

  names = Names.new(:tax, taxes.map(tax => tax.name))
  var edges = List<(Int, Int)>()
  for at, tax in taxes {
    invariant every done in 0..at {
      every lower in taxes[done].on_top_of { has_edge(edges, done, lower, names) }
    }

    refuse_repeats(:tax, tax.on_top_of)
    for lower in tax.on_top_of { edges.push((at, names.position(lower))) }
  }

  needs = graph.Graph.from_edges(taxes.size, edges) else panic("more than 2^30 taxes or layers")
  order = needs.reverse_toposort() catch cycle {
    at = cycle.nodes.first() else panic("a cycle has a tax")
    fail :circular((taxes.get(at) else panic("a cycle has only taxes")).name)
  }

  ordered = order.map(at => taxes[at])
  prove every at in 0..order.size { rests_on_earlier(ordered, at) } by {
    prove every lower in ordered[at].on_top_of {
      any k in 0..at { ordered[k].name == lower }
    } by {
      prove has_edge(edges, Int(order[at]), lower, names)
    }
  }

  ordered
}

// `taxes` and `schedules` are both bottom first.
fn jurisdiction(
  district: District,
  taxes: Names,
  schedules: [Schedule],
  tables: ProofOnly<Tables>,
) -> Jurisdiction fails BadTables {
  proved require are_ready(schedules, taxes, tables)
  claim if succeeds {
    result.is_made_of(schedules) and result.source.is_district(district, tables)
  }

  refuse_repeats(:tax, district.taxes)
  charged = district.taxes.map(name => taxes.position(name))
  prove every at, each in charged {
    each < schedules.size and schedules[each].name == district.taxes[at]
  }

  owed = authorities_of(charged, schedules)
  authorities = owed.keys()
  spec listed = charged
  order = charged.sorted()
  spec source = Place { taxes: order.map(at => schedules[at].tax), authorities }
  proof is_whole_district(source, district, listed, order, schedules, taxes, tables)

  var layers = List<Layer>(), placed = Map<Text, Size>()
  for done, at in order {
    invariant layers.size == done and are_stacked(layers, authorities.size)
    invariant every layer in layers { layer.depth <= done }
    invariant is_index(placed, source.taxes[..done].map(tax => tax.name))
    invariant every i, layer in layers { layer.is_for(source.taxes[i], source, schedules) }

    tax = schedules[at]
    on_top_of = positions_of(tax.on_top_of, placed)
    proof lower_taxes_are_placed(source, done, placed, tax.on_top_of, on_top_of)
    depth = 1 + (on_top_of.map(lower => layers[lower].depth).max() else 0)
    authority = owed.position(tax.authority) else never
    placed[tax.name] = layers.size
    layers.push(Layer { schedule: at, authority, on_top_of, depth })
  }

  depth = layers.map(layer => layer.depth).max() else 0
  Jurisdiction {
    authorities,
    layers,
    scale: scale_for(depth),
    depth: proof_only(depth),
    source: proof_only(source),
  }
}

// Returns the positions of those names that have one, in no particular order. It goes through the
// smaller of the two, since a tax can be on top of every district's, and a district can have many.
fn positions_of(names: Set<Text>, placed: Map<Text, Size>) -> List<Size> {
  proved require is_one_to_one(placed)
  claim are_positions_of(result, names, placed)

  if names.size <= placed.size {
    names.filter_map(name => placed.get(name))
  } else {
    placed.filter_map((name, at) => if names.has(name) { at } else { none })
  }
}

// Returns the authorities of some of the schedules, in the order that those first name them.
fn authorities_of(charged: [Size], schedules: [Schedule]) -> Set<Authority> {
  proved require every at in charged { at < schedules.size }
  claim lists_authorities(result.keys(), charged, schedules)

  Set.of(charged.map(at => schedules[at].authority))
}
