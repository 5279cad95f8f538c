// Checks the caller's tables, and arranges them for looking up.

import time { Date }
import ./dated { Entry, Timeline }
import ./invoice { BadInvoice }
import ./stack { Levy, Stack }
import ./tables { Authority, BadTables, District, Kind, Millionths, Name, Row, Tables, Tax }

// Compiled tables. It keeps its own copy of them, and never changes.
pub type Rulebook {
  products: Set<Text>,
  schedules: List<Schedule>,
  districts: Map<Text, Jurisdiction>,
}

// What one tax charges over time.
type Schedule { name: Text, authority: Authority, rates: Timeline<Millionths> }

// A district's taxes, and the authorities that they're owed to.
type Jurisdiction { authorities: List<Authority>, layers: List<Layer> }

// A tax in a district. It has positions in the rulebook's schedules and the district's authorities.
type Layer { schedule: Size, authority: Size }

// Returns those who are owed taxes in a district, in the order that its taxes first name them.
pub fn Rulebook.authorities(self, district: Str) -> [Authority] fails BadInvoice {
  @jurisdiction(district).authorities
}

// Returns the taxes that apply to a product in a district on a day.
pub fn Rulebook.stack(self, district: Str, day: Date, product: Str) -> Stack fails BadInvoice {
  place = @jurisdiction(district)
  if not @products.has(product) { fail :unknown_product(product) }
  levies = place.layers.map(layer => @schedules[layer.schedule].levy(layer, day))
  Stack { levies, authority_count: place.authorities.size }
}

fn Rulebook.jurisdiction(self, district: Str) -> read Jurisdiction fails BadInvoice {
  @districts.get(district) else fail :unknown_district(district)
}

fn Schedule.levy(self, layer: Layer, day: Date) -> Levy fails BadInvoice {
  millionths = @rates.on(day) else fail :no_rate(@name)
  Levy { authority: layer.authority, millionths }
}

// Checks the tables, and compiles them.
export fn compile(tables: Tables) -> Rulebook fails BadTables {
  products = Names.new(:product, tables.products)
  authorities = Names.new(:authority, tables.authorities.map(authority => authority.name))
  taxes = Names.new(:tax, tables.taxes.map(tax => tax.name))
  _ = Names.new(:district, tables.districts.map(district => district.name))

  schedules = tables.taxes.map(tax => {
    schedule(tax, tables.authorities[authorities.position(tax.authority)])
  })

  var districts = Map<Text, Jurisdiction>()
  for district in tables.districts {
    districts[district.name] = jurisdiction(district, taxes, schedules)
  }

  Rulebook { products: Set.of(products.positions.keys()), schedules, districts }
}

fn schedule(tax: Tax, authority: Authority) -> Schedule fails BadTables {
  rates = tax.rates.map(rate => Entry<Millionths> { period: rate.period, value: rate.millionths })
  Schedule { name: tax.name, authority, rates: timeline(tax, rates) }
}

fn timeline<T: Owned + Copy>(tax: Tax, take entries: List<Entry<T>>) -> Timeline<T>
    fails BadTables {
  Timeline<T>.new(entries) catch problem {
    match problem {
      :backward(first) => fail BadTables.backward(Row { tax: tax.name, first })
      :overlapping(first) => fail BadTables.overlapping(Row { tax: tax.name, first })
    }
  }
}

fn jurisdiction(district: District, taxes: Names, schedules: [Schedule]) -> Jurisdiction
    fails BadTables {
  _ = Names.new(:tax, district.taxes)
  var authorities = List<Authority>(), layers = List<Layer>()
  for name in district.taxes {
    at = taxes.position(name)
    authority = schedules[at].authority
    authorities.push_unique(authority)
    layers.push(Layer { schedule: at, authority: authorities.find(authority) else never })
  }

  Jurisdiction { authorities, layers }
}

// A list of names of one kind, with no repeats.
type Names { kind: Kind, positions: Map<Text, Size> }

fn Names.new(kind: Kind, names: [Text]) -> Names fails BadTables {
  var positions = Map<Text, Size>()
  for at, text in names {
    if positions.has(text) { fail :repeated(Name { kind, text }) }
    positions[text] = at
  }

  Names { kind, positions }
}

fn Names.position(self, text: Str) -> Size fails BadTables {
  @positions.get(text) else fail :unknown(Name { kind: @kind, text })
}
