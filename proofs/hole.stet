// Lemmas that get from the claims about any record or list to those that proved.stet has for Hole.

part of proved

const bore_unit = Unit { dimension: :length, name: "mm", role: "bore" }
const wear_unit = Unit { dimension: :length, name: "mm", role: "fine" }
const depth_unit = Unit { dimension: :length, name: "mm" }

spec fn lists_hole(entries: [FieldUnit], system: System) -> Bool {
  entries.size == 3
    and entries[0].unit == name_in(system, bore_unit)
    and entries[1].unit == name_in(system, wear_unit)
    and entries[2].unit == name_in(system, depth_unit)
}

proof fn hole_follows_lists(
  a: Hole,
  b: Hole,
  planned: Routes,
  before: [FieldUnit],
  after: [FieldUnit],
  from: System,
  to: System,
  lookup: readonly fn(Str) -> Factor?,
) {
  require routes.plan(measured.survey_of<Hole>, from, to, lookup) returns found
    and identical(found, planned)
  require measured.is_conversion(a, b, scope.root(planned))
  require lists_hole(before, from), lists_hole(after, to)

  claim follows_lists(a, b, before, after, lookup)

  route_is_listed(bore_unit, before[0], after[0], from, to, lookup)
  route_is_listed(wear_unit, before[1], after[1], from, to, lookup)
  route_is_listed(depth_unit, before[2], after[2], from, to, lookup)
}

proof fn route_is_listed(
  declared: Unit,
  before: FieldUnit,
  after: FieldUnit,
  from: System,
  to: System,
  lookup: readonly fn(Str) -> Factor?,
) {
  require declared.dimension == :length, declared.name == "mm"
  require before.unit == name_in(from, declared), after.unit == name_in(to, declared)

  claim identical(listed_route(before, after, lookup), route_of(declared, from, to, lookup, none))
}
