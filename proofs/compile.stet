// Why each step of compiling keeps all that the tables say.

part of rulebook

// Whether it finds each of these rows while that's in force, and nothing else.
spec fn ByProduct.holds(self, rows: [(ProductId?, Entry<T>)], key: ProductId?, day: Date) -> Bool {
  (@value_for(key, day) is none)
      == every row in rows { not (row.0 == key and is_in_force(row.1.period, day)) }
    and every row in rows {
      if row.0 == key and is_in_force(row.1.period, day) {
        identical(@value_for(key, day), some(row.1.value))
      }
    }
}

spec fn entries_for<T: Owned + Copy>(
  rows: [(ProductId?, Entry<T>)],
  key: ProductId?,
) -> [Entry<T>] {
  rows.filter(row => row.0 == key).map(row => row.1)
}

proof fn rows_are_kept<T: Owned + Copy>(
  made: ByProduct<T>,
  rows: [(ProductId?, Entry<T>)],
  key: ProductId?,
  day: Date,
) {
  require match made.timelines.get(key) {
    some(found) => is_permutation(found.entries, entries_for(rows, key))
    none => entries_for(rows, key).size == 0
  }

  claim made.holds(rows, key, day)

  prove every row in rows {
    if row.0 == key and is_in_force(row.1.period, day) {
      identical(made.value_for(key, day), some(row.1.value))
    }
  } by {
    prove any entry in entries_for(rows, key) { identical(entry, row.1) }
  }

  prove every entry in entries_for(rows, key) {
    any row in rows { row.0 == key and identical(row.1, entry) }
  }
}

proof fn rates_are_kept(
  made: Timeline<Millionths>,
  rows: [Entry<Millionths>],
  tax: Tax,
  day: Date,
) {
  require is_permutation(made.entries, rows), rows.size == tax.rates.size
  require every at, rate in tax.rates {
    rows[at].period == rate.period and rows[at].value == rate.millionths
  }

  claim made.value_on(day) == rate_on(tax, day)

  if tax.rates.find_where(row => is_in_force(row.period, day)) is some(at) {
    made.finds(rows[at], day)
  }
}

spec fn has_edge(edges: [(Int, Int)], upper: Int, lower: Text, names: Names) -> Bool {
  names.positions.get(lower) is some(at) and any edge in edges { edge.0 == upper and edge.1 == at }
}

spec fn rests_on_earlier(taxes: [Tax], at: Int) -> Bool {
  0 <= at < taxes.size and every lower in taxes[at].on_top_of {
    any k in 0..at { taxes[k].name == lower }
  }
}

// No tax is on top of itself, or of one that comes after it.
spec fn is_bottom_first(taxes: [Tax]) -> Bool {
  every later in 0..taxes.size {
    every at in 0..=later { not taxes[at].on_top_of.has(taxes[later].name) }
  }
}

// What a district needs of the schedules, and of `taxes`, which has their names.
spec fn are_ready(schedules: [Schedule], taxes: Names, tables: Tables) -> Bool {
  has_no_repeats(tables.authorities.map(authority => authority.name))
    and is_bottom_first(schedules.map(each => each.tax))
    and taxes.names.size == schedules.size
    and every at, each in schedules {
      each.name == taxes.names[at]
        and each.name == each.tax.name
        and is_set_of(each.on_top_of, each.tax.on_top_of)
        and each.authority.name == each.tax.authority
        and tables.taxes.has(each.tax)
        and tables.authorities.has(each.authority)
    }
}

proof fn schedules_are_ready(schedules: [Schedule], ordered: [Tax], taxes: Names, tables: Tables) {
  require has_no_repeats(tables.authorities.map(authority => authority.name))
  require every at, tax in ordered { tables.taxes.has(tax) and rests_on_earlier(ordered, at) }
  require taxes.names == ordered.map(tax => tax.name), schedules.size == ordered.size
  require every at, each in schedules {
    each.tax == ordered[at]
      and each.is_faithful(tables.products)
      and tables.authorities.has(each.authority)
  }

  claim are_ready(schedules, taxes, tables)
}

spec fn lists_authorities(
  authorities: [Authority],
  charged: [Size],
  schedules: [Schedule],
) -> Bool {
  every at in charged {
    at < schedules.size and authorities.has(schedules[at].authority)
  }
    and every authority in authorities {
      any at in charged { at < schedules.size and schedules[at].authority == authority }
    }
    and every j in 0..authorities.size {
      every i in 0..j { authorities[i] != authorities[j] }
    }
}

proof fn is_whole_district(
  place: Place,
  district: District,
  charged: [Size],
  order: [Size],
  schedules: [Schedule],
  taxes: Names,
  tables: Tables,
) {
  require are_ready(schedules, taxes, tables), has_no_repeats(district.taxes)
  require charged.size == district.taxes.size
  require every at, each in charged {
    each < schedules.size and schedules[each].name == district.taxes[at]
  }

  require lists_authorities(place.authorities, charged, schedules)
  require order == charged.sorted(), place.taxes.size == order.size
  require every i, at in order { at < schedules.size and place.taxes[i] == schedules[at].tax }
  claim place.is_district(district, tables) and is_bottom_first(place.taxes)
  claim has_no_repeats(place.taxes.map(tax => tax.name))

  prove every j in 0..order.size {
    every i in 0..j { order[i] < order[j] }
  }

  prove has_no_repeats(place.taxes.map(tax => tax.name))
}

spec fn is_one_to_one(placed: Map<Text, Size>) -> Bool {
  every name, at in placed {
    every other, position in placed { position != at or other == name }
  }
}

// Whether it has, once each, the positions of those names that have one.
spec fn are_positions_of(positions: [Size], names: Set<Text>, placed: Map<Text, Size>) -> Bool {
  positions.all_distinct(at => at)
    and every name, at in placed {
      if names.has(name) { positions.has(at) }
    }
    and every position in positions {
      any name, at in placed { at == position and names.has(name) }
    }
}

// By the time that a tax is placed, so are all of the district's that it's on top of.
proof fn lower_taxes_are_placed(
  place: Place,
  done: Int,
  placed: Map<Text, Size>,
  names: Set<Text>,
  found: [Size],
) {
  require 0 <= done < place.taxes.size, is_bottom_first(place.taxes)
  require is_index(placed, place.taxes[..done].map(tax => tax.name))
  require is_set_of(names, place.taxes[done].on_top_of), are_positions_of(found, names, placed)
  claim is_permutation(found, place.under(place.taxes[done]))

  spec under = place.under(place.taxes[done])
  lookups_are_distinct(place.taxes[done].on_top_of, place.taxes)

  // Neither list has a repeat, so it's enough that they have the same items.
  prove every at in found { under.has(at) }
  prove every at in under { found.has(at) }
}

proof fn lookups_are_distinct(names: [Text], taxes: [Tax]) {
  require has_no_repeats(names)
  decreases names.size

  spec found = names.filter_map(name => taxes.find_where(lower => lower.name == name))

  claim found.all_distinct(at => at)
  claim every at in found { 0 <= at < taxes.size and names.has(taxes[at].name) }

  if names.size > 0 { lookups_are_distinct(names[..names.size - 1], taxes) }
}
