// Looks up the taxes that apply to a sale, in the tables as compile.stet has arranged them.

part compile, proofs/rulebook, proofs/compile

import big { Integer, power }
import graph
import time { Date }
import ./dated { Entry, Timeline }
import ./invoice { BadInvoice }
import ./law {
  Place, has_no_repeats, is_exempt, is_in_force, is_unambiguous, rate_on, threshold_for,
  threshold_on,
}
import ./names { Names, is_index, refuse_repeats }
import ./stack { Cutoff, Levy, Stack, scale_for }
import ./tables { Authority, BadTables, District, Millionths, Row, Tables, Tax }

// Compiled tables. It keeps its own copy of them, and never changes.
pub type Rulebook {
  products: Map<Text, ProductId>,
  schedules: List<Schedule>,
  districts: Map<Text, Jurisdiction>,
  source: ProofOnly<Tables>,
}
  claim is_index(@products, @source.products)
  claim every schedule in @schedules { schedule.is_faithful(@source.products) }
  claim every district in @source.districts { @districts.has(district.name) }
  claim every name, place in @districts {
    place.is_made_of(@schedules) and place.source.is_named(name, @source)
  }

// The tables that it was compiled from.
pub spec fn Rulebook.tables(self) -> Tables { @source }

pub spec fn Rulebook.has_district(self, name: Text) -> Bool { @districts.has(name) }

pub spec fn Rulebook.place(self, district: Text) -> Place {
  @districts.get(district)?.source else Place { taxes: [], authorities: [] }
}

// Whether the stack has each of a place's taxes, as it applies to a product on a day.
pub spec fn is_stack_of(stack: Stack, place: Place, product: Text, day: Date) -> Bool {
  stack.authority_count == place.authorities.size
    and stack.levies.size == place.taxes.size
    and every at, levy in stack.levies {
      is_placed(levy, place.taxes[at], place) and has_terms_of(levy, place.taxes[at], product, day)
    }
}

pub spec fn is_placed(levy: Levy, tax: Tax, place: Place) -> Bool {
  is_permutation(levy.on_top_of, place.under(tax))
    and levy.authority < place.authorities.size
    and place.authorities[levy.authority].name == tax.authority
}

pub spec fn has_terms_of(levy: Levy, tax: Tax, product: Text, day: Date) -> Bool {
  rate = rate_on(tax, day) else return false
  levy.threshold == threshold_on(tax, product, day)
    and levy.millionths == if is_exempt(tax, product, day) { 0 } else { rate }
}

// What one tax charges over time.
type Schedule {
  name: Text,
  authority: Authority,
  on_top_of: Set<Text>,
  rates: Timeline<Millionths>,
  exemptions: ByProduct<Exempt>,
  thresholds: ByProduct<Cutoff>,
  tax: ProofOnly<Tax>,
}

// The key none has the rows that are for every product.
type ByProduct<T: Owned + Copy> { timelines: Map<ProductId?, Timeline<T>> }

type Exempt {}

// A position in the tables' list of products.
type ProductId = Size

// A district's taxes, bottom first, and the authorities that they're owed to.
type Jurisdiction {
  authorities: List<Authority>,
  layers: List<Layer>,
  scale: Integer,
  depth: ProofOnly<Size>,
  source: ProofOnly<Place>,
}
  claim @scale.value() == power(1_000_000, @depth) and are_stacked(@layers, @authorities.size)
  claim every layer in @layers { layer.depth <= @depth }

// A tax in a district.
type Layer {
  schedule: Size,         // A position in the rulebook's schedules.
  authority: Size,        // A position in the district's authorities.
  on_top_of: List<Size>,  // The positions of earlier layers.
  depth: Size,            // How many taxes are in the longest chain that ends with this one.
}

// Returns those who are owed taxes in a district, in the order that its taxes first name them.
pub fn Rulebook.authorities(self, district: Str) -> [Authority] fails BadInvoice {
  claim if succeeds {
    result == @place(district).authorities and @place(district).is_named(district, @tables())
  }

  claim if fails problem {
    problem is :unknown_district(name)
      and name == district
      and every each in @tables().districts { each.name != name }
  }

  claim fails == not @has_district(district)

  @jurisdiction(district).authorities
}

// Returns the taxes that apply to a product in a district on a day.
pub fn Rulebook.stack(self, district: Str, day: Date, product: Str) -> Stack fails BadInvoice {
  claim if succeeds {
    result.is_sound() and is_stack_of(result, @place(district), product, day)
  }

  claim if succeeds { @tables().products.has(product) }
  claim if fails problem {
    match problem {
      :unknown_district(_) => not @has_district(district)
      :unknown_product(name) => name == product and not @tables().products.has(name)
      :no_rate(name) => @place(district).lacks_rate(name, day)
      :too_large | :bad_discount(_) => false
    }
  }

  place = @jurisdiction(district)
  id = @products.get(product) else fail :unknown_product(product)
  names: ProofOnly<List<Text>> = proof_only(@source.products)
  levies = place.layers.map(layer => @schedules[layer.schedule].levy(layer, day, id, names))
  prove every at in 0..levies.size { place.layers[at].places(levies[at]) }
  prove every at, levy in levies { has_terms_of(levy, place.source.taxes[at], product, day) }
  prove every at, levy in levies { is_placed(levy, place.source.taxes[at], place.source) }
  prove are_stacked(place.layers, place.authorities.size)
  Stack { levies, authority_count: place.authorities.size, scale: place.scale, depth: place.depth }
}

fn Rulebook.jurisdiction(self, district: Str) -> read Jurisdiction fails BadInvoice {
  @districts.get(district) else fail :unknown_district(district)
}

fn Schedule.levy(
  self,
  layer: Layer,
  day: Date,
  product: ProductId,
  products: ProofOnly<List<Text>>,
) -> Levy fails BadInvoice {
  proved require product < products.size and @is_faithful(products)
  claim if succeeds { has_terms_of(result, @tax, products[product], day) }
  claim if succeeds { layer.places(result) }
  claim if fails problem {
    problem == :no_rate(@tax.name) and rate_on(@tax, day) is none
  }

  rate = @rates.on(day) else fail :no_rate(@name)
  is_lifted = @exemptions.in_force(product, day) is not none
  Levy {
    authority: layer.authority,
    on_top_of: layer.on_top_of,
    millionths: if is_lifted { 0 } else { rate },
    threshold: @thresholds.in_force(product, day),
    depth: proof_only(layer.depth),
  }
}

fn ByProduct.in_force(self, product: ProductId, day: Date) -> T? {
  claim identical(result, @value_on(product, day))

  @timelines.get(some(product))?.on(day) else @timelines.get(none)?.on(day)
}
