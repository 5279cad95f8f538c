// Checks the caller's tables, and arranges them for looking up.

import big { Integer, power }
import graph
import time { Date }
import ./dated { Entry, Timeline }
import ./invoice { BadInvoice }
import ./stack { Cutoff, Levy, Stack, scale_for }
import ./tables { Authority, BadTables, District, Kind, Millionths, Name, Row, Tables, Tax }

// Compiled tables. It keeps its own copy of them, and never changes.
pub type Rulebook {
  products: Map<Text, ProductId>,
  schedules: List<Schedule>,
  districts: Map<Text, Jurisdiction>,
}

// What one tax charges over time.
type Schedule {
  name: Text,
  authority: Authority,
  on_top_of: List<Text>,
  rates: Timeline<Millionths>,
  exemptions: ByProduct<Exempt>,
  thresholds: ByProduct<Cutoff>,
}

// The key none has the rows that are for every product.
type ByProduct<T: Owned + Copy> { timelines: Map<ProductId?, Timeline<T>> }

type Exempt {}

// A position in the tables' list of products.
type ProductId = Size

// A district's taxes, bottom first, and the authorities that they're owed to.
type Jurisdiction {
  authorities: List<Authority>,
  layers: List<Layer>,
  scale: Integer,
  depth: ProofOnly<Size>,
}
  claim @scale.value() == power(1_000_000, @depth) and are_stacked(@layers, @authorities.size)
  claim every layer in @layers { layer.depth <= @depth }

spec fn are_stacked(layers: [Layer], authority_count: Int) -> Bool {
  every at, layer in layers {
    layer.authority < authority_count
      and layer.depth >= 1
      and every lower in layer.on_top_of { lower < at and layers[lower].depth < layer.depth }
  }
}

// A tax in a district.
type Layer {
  schedule: Size,         // A position in the rulebook's schedules.
  authority: Size,        // A position in the district's authorities.
  on_top_of: List<Size>,  // The positions of earlier layers.
  depth: Size,            // How many taxes are in the longest chain that ends with this one.
}

spec fn Layer.places(self, levy: Levy) -> Bool {
  levy.authority == @authority and levy.on_top_of == @on_top_of and levy.depth == @depth
}

// Returns those who are owed taxes in a district, in the order that its taxes first name them.
pub fn Rulebook.authorities(self, district: Str) -> [Authority] fails BadInvoice {
  @jurisdiction(district).authorities
}

// Returns the taxes that apply to a product in a district on a day.
pub fn Rulebook.stack(self, district: Str, day: Date, product: Str) -> Stack fails BadInvoice {
  claim if succeeds { result.is_sound() }

  place = @jurisdiction(district)
  id = @products.get(product) else fail :unknown_product(product)
  levies = place.layers.map(layer => @schedules[layer.schedule].levy(layer, day, id))
  prove every at in 0..levies.size { place.layers[at].places(levies[at]) }
  prove are_stacked(place.layers, place.authorities.size)
  Stack { levies, authority_count: place.authorities.size, scale: place.scale, depth: place.depth }
}

fn Rulebook.jurisdiction(self, district: Str) -> read Jurisdiction fails BadInvoice {
  @districts.get(district) else fail :unknown_district(district)
}

fn Schedule.levy(self, layer: Layer, day: Date, product: ProductId) -> Levy fails BadInvoice {
  claim if succeeds { layer.places(result) }

  rate = @rates.on(day) else fail :no_rate(@name)
  is_exempt = @exemptions.in_force(product, day) is not none
  Levy {
    authority: layer.authority,
    on_top_of: layer.on_top_of,
    millionths: if is_exempt { 0 } else { rate },
    threshold: @thresholds.in_force(product, day),
    depth: proof_only(layer.depth),
  }
}

fn ByProduct.in_force(self, product: ProductId, day: Date) -> T? {
  @timelines.get(some(product))?.on(day) else @timelines.get(none)?.on(day)
}

// Checks the tables, and compiles them.
export fn compile(tables: Tables) -> Rulebook fails BadTables {
  products = Names.new(:product, tables.products)
  authorities = Names.new(:authority, tables.authorities.map(authority => authority.name))
  _ = Names.new(:district, tables.districts.map(district => district.name))

  ordered = bottom_first(tables.taxes)
  taxes = Names.new(:tax, ordered.map(tax => tax.name))
  schedules = ordered.map(tax => {
    schedule(tax, tables.authorities[authorities.position(tax.authority)], products)
  })

  var districts = Map<Text, Jurisdiction>()
  for district in tables.districts {
    districts[district.name] = jurisdiction(district, taxes, schedules)
  }

  Rulebook { products: products.positions, schedules, districts }
}

fn schedule(tax: Tax, authority: Authority, products: Names) -> Schedule fails BadTables {
  rates = tax.rates.map(rate => Entry<Millionths> { period: rate.period, value: rate.millionths })

  exemptions = tax.exemptions.map(row => {
    (some(products.position(row.product)), Entry { period: row.period, value: Exempt {} })
  })

  thresholds = tax.thresholds.map(row => {
    cutoff = Cutoff { unit_price: row.unit_price, taxed: row.taxed }
    (row.product.map(name => products.position(name)), Entry { period: row.period, value: cutoff })
  })

  Schedule {
    name: tax.name,
    authority,
    on_top_of: tax.on_top_of,
    rates: timeline(tax, rates),
    exemptions: by_product(tax, exemptions),
    thresholds: by_product(tax, thresholds),
  }
}

fn by_product<T: Owned + Copy>(tax: Tax, rows: [(ProductId?, Entry<T>)]) -> ByProduct<T>
    fails BadTables {
  var groups = Map<ProductId?, List<Entry<T>>>()
  for (product, entry) in rows { groups.get_or_insert(product, []).push(entry) }
  ByProduct {
    timelines: Map.of_pairs(groups.map((product, group) => (product, timeline(tax, group)))),
  }
}

fn timeline<T: Owned + Copy>(tax: Tax, take entries: List<Entry<T>>) -> Timeline<T>
    fails BadTables {
  Timeline<T>.new(entries) catch problem {
    match problem {
      :backward(first) => fail BadTables.backward(Row { tax: tax.name, first })
      :overlapping(first) => fail BadTables.overlapping(Row { tax: tax.name, first })
    }
  }
}

// Returns the taxes in an order that puts each after those that it's charged on top of.
fn bottom_first(taxes: [Tax]) -> List<Tax> fails BadTables {
  names = Names.new(:tax, taxes.map(tax => tax.name))
  var edges = List<(Int, Int)>()
  for at, tax in taxes {
    _ = Names.new(:tax, tax.on_top_of)
    for lower in tax.on_top_of { edges.push((at, names.position(lower))) }
  }

  match graph.dependency_order(List.filled_by(taxes.size, at => Int(at)), edges) {
    :sorted(order) => order.map(at => taxes[at])
    :cycle(cycle) => fail :circular(taxes[cycle[0]].name)
  }
}

// `taxes` and `schedules` are both bottom first.
fn jurisdiction(district: District, taxes: Names, schedules: [Schedule]) -> Jurisdiction
    fails BadTables {
  _ = Names.new(:tax, district.taxes)
  charged = district.taxes.map(name => taxes.position(name))

  var authorities = List<Authority>()
  for at in charged { authorities.push_unique(schedules[at].authority) }

  var layers = List<Layer>(), placed = Map<Text, Size>()
  for at in charged.sorted() {
    invariant are_stacked(layers, authorities.size)
      and every _, lower in placed { lower < layers.size }

    tax = schedules[at]
    on_top_of = tax.on_top_of.filter_map(name => placed.get(name))
    depth = 1 + (on_top_of.map(lower => layers[lower].depth).max() else 0)
    authority = authorities.find(tax.authority) else never
    placed[tax.name] = layers.size
    layers.push(Layer { schedule: at, authority, on_top_of, depth })
  }

  depth = layers.map(layer => layer.depth).max() else 0
  Jurisdiction { authorities, layers, scale: scale_for(depth), depth: proof_only(depth) }
}

// A list of names of one kind, with no repeats.
type Names { kind: Kind, positions: Map<Text, Size> }

fn Names.new(kind: Kind, names: [Text]) -> Names fails BadTables {
  var positions = Map<Text, Size>()
  for at, text in names {
    if positions.has(text) { fail :repeated(Name { kind, text }) }
    positions[text] = at
  }

  Names { kind, positions }
}

fn Names.position(self, text: Str) -> Size fails BadTables {
  @positions.get(text) else fail :unknown(Name { kind: @kind, text })
}
