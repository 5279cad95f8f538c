// Checks the caller's tables, and arranges them for looking up.

import time { Date }
import ./dated { Entry, Timeline }
import ./invoice { BadInvoice }
import ./stack { Levy, Stack }
import ./tables { Authority, BadTables, District, Kind, Millionths, Name, Row, Tables, Tax }

// Compiled tables. It keeps its own copy of them, and never changes.
pub type Rulebook {
  products: Map<Text, ProductId>,
  schedules: List<Schedule>,
  districts: Map<Text, Jurisdiction>,
}

// What one tax charges over time.
type Schedule {
  name: Text,
  authority: Authority,
  rates: Timeline<Millionths>,
  exemptions: Map<ProductId, Timeline<Exempt>>,
}

type Exempt {}

// A position in the tables' list of products.
type ProductId = Size

// A district's taxes, and the authorities that they're owed to.
type Jurisdiction { authorities: List<Authority>, layers: List<Layer> }

// A tax in a district. It has positions in the rulebook's schedules and the district's authorities.
type Layer { schedule: Size, authority: Size }

// Returns those who are owed taxes in a district, in the order that its taxes first name them.
pub fn Rulebook.authorities(self, district: Str) -> [Authority] fails BadInvoice {
  @jurisdiction(district).authorities
}

// Returns the taxes that apply to a product in a district on a day.
pub fn Rulebook.stack(self, district: Str, day: Date, product: Str) -> Stack fails BadInvoice {
  place = @jurisdiction(district)
  id = @products.get(product) else fail :unknown_product(product)
  levies = place.layers.map(layer => @schedules[layer.schedule].levy(layer, day, id))
  Stack { levies, authority_count: place.authorities.size }
}

fn Rulebook.jurisdiction(self, district: Str) -> read Jurisdiction fails BadInvoice {
  @districts.get(district) else fail :unknown_district(district)
}

fn Schedule.levy(self, layer: Layer, day: Date, product: ProductId) -> Levy fails BadInvoice {
  rate = @rates.on(day) else fail :no_rate(@name)
  is_exempt = in_force(@exemptions, product, day) is not none
  Levy { authority: layer.authority, millionths: if is_exempt { 0 } else { rate } }
}

fn in_force<T: Owned + Copy>(
  timelines: Map<ProductId, Timeline<T>>,
  product: ProductId,
  day: Date,
) -> T? {
  (try timelines.get(product)).on(day)
}

// Checks the tables, and compiles them.
export fn compile(tables: Tables) -> Rulebook fails BadTables {
  products = Names.new(:product, tables.products)
  authorities = Names.new(:authority, tables.authorities.map(authority => authority.name))
  taxes = Names.new(:tax, tables.taxes.map(tax => tax.name))
  _ = Names.new(:district, tables.districts.map(district => district.name))

  schedules = tables.taxes.map(tax => {
    schedule(tax, tables.authorities[authorities.position(tax.authority)], products)
  })

  var districts = Map<Text, Jurisdiction>()
  for district in tables.districts {
    districts[district.name] = jurisdiction(district, taxes, schedules)
  }

  Rulebook { products: products.positions, schedules, districts }
}

fn schedule(tax: Tax, authority: Authority, products: Names) -> Schedule fails BadTables {
  rates = tax.rates.map(rate => Entry<Millionths> { period: rate.period, value: rate.millionths })

  var exemptions = Map<ProductId, List<Entry<Exempt>>>()
  for row in tax.exemptions {
    entry = Entry { period: row.period, value: Exempt {} }
    exemptions.get_or_insert(products.position(row.product), []).push(entry)
  }

  Schedule {
    name: tax.name,
    authority,
    rates: timeline(tax, rates),
    exemptions: timelines(tax, exemptions),
  }
}

fn timelines<T: Owned + Copy>(
  tax: Tax,
  entries: Map<ProductId, List<Entry<T>>>,
) -> Map<ProductId, Timeline<T>> fails BadTables {
  Map.of_pairs(entries.map((product, rows) => (product, timeline(tax, rows))))
}

fn timeline<T: Owned + Copy>(tax: Tax, take entries: List<Entry<T>>) -> Timeline<T>
    fails BadTables {
  Timeline<T>.new(entries) catch problem {
    match problem {
      :backward(first) => fail BadTables.backward(Row { tax: tax.name, first })
      :overlapping(first) => fail BadTables.overlapping(Row { tax: tax.name, first })
    }
  }
}

fn jurisdiction(district: District, taxes: Names, schedules: [Schedule]) -> Jurisdiction
    fails BadTables {
  _ = Names.new(:tax, district.taxes)
  var authorities = List<Authority>(), layers = List<Layer>()
  for name in district.taxes {
    at = taxes.position(name)
    authority = schedules[at].authority
    authorities.push_unique(authority)
    layers.push(Layer { schedule: at, authority: authorities.find(authority) else never })
  }

  Jurisdiction { authorities, layers }
}

// A list of names of one kind, with no repeats.
type Names { kind: Kind, positions: Map<Text, Size> }

fn Names.new(kind: Kind, names: [Text]) -> Names fails BadTables {
  var positions = Map<Text, Size>()
  for at, text in names {
    if positions.has(text) { fail :repeated(Name { kind, text }) }
    positions[text] = at
  }

  Names { kind, positions }
}

fn Names.position(self, text: Str) -> Size fails BadTables {
  @positions.get(text) else fail :unknown(Name { kind: @kind, text })
}
