// Lemmas that get from the claims about any record to those that proved.stet spells out for Site.

part of proved

spec fn agrees(planned: Routes, via: SiteRoutes) -> Bool {
  identical(planned.get(Unit { dimension: :length, name: "mm" }), some(via.mm))
    and identical(planned.get(Unit { dimension: :temperature, name: "degC" }), some(via.celsius))
    and identical(planned.get(Unit { dimension: :length, name: "in" }), some(via.inch))
    and identical(planned.get(Unit { dimension: :mass, name: "g" }), some(via.gram))
    and identical(planned.get(Unit { dimension: :pressure, name: "kPa" }), some(via.kilopascal))
}

proof fn has_site_routes(
  planned: Routes,
  from: System,
  to: System,
  lookup: readonly fn(Str) -> Factor?,
  places: Places?,
) {
  require routes.plan(measured.survey_of<Site>, from, to, lookup, places) returns found
    and identical(found, planned)

  claim site_routes(from, to, lookup, places) is some(via) and agrees(planned, via)
}

proof fn site_is_converted(a: Site, b: Site, planned: Routes, via: SiteRoutes) {
  require measured.is_conversion(a, b, scope.root(planned)), agrees(planned, via)

  claim is_converted(a, b, via)

  top = scope.root(planned)
  if a.spare is some(x) and b.spare is some(y) {
    probe_is_converted(x, y, top.field("spare", none), via)
  }

  prove every i in 0..a.probes.size { is_probe_converted(a.probes[i], b.probes[i], via) } by {
    probe_is_converted(a.probes[i], b.probes[i], top.field("probes", none).item("{i}"), via)
  }
}

proof fn probe_is_converted(a: Probe, b: Probe, at: scope.Scope, via: SiteRoutes) {
  require measured.is_conversion(a, b, at), agrees(at.routes, via)

  claim is_probe_converted(a, b, via)
}

spec fn keeps_ranges(via: SiteRoutes) -> Bool {
  via.mm.for_range is :unchanged
    and via.celsius.for_range is :unchanged
    and via.inch.for_range is :unchanged
    and via.kilopascal.for_range is :unchanged
}

proof fn site_ends_in_range(a: Site, b: Site, via: SiteRoutes) {
  require is_converted(a, b, via), keeps_ranges(via)

  claim is_in_range(b)

  visits_end_in_range(a.visits, b.visits)
  float_ends_in_range(a.gauge.1, b.gauge.1, via.kilopascal, pressures)
  if width_of(a.cover) is some(x) and width_of(b.cover) is some(y) {
    float_ends_in_range(x, y, via.inch, lid_widths)
  }

  if a.spare is some(x) and b.spare is some(y) { probe_ends_in_range(x, y, via) }

  // The probes in the list go the same way as the spare.
  prove every i in 0..b.probes.size { is_probe_in_range(b.probes[i]) } by {
    probe_ends_in_range(a.probes[i], b.probes[i], via)
  }
}

proof fn visits_end_in_range(a: Int, b: Int) {
  require converts_to(a, b, no_unit, visit_counts)

  claim b >= 1
}

proof fn float_ends_in_range(a: F64, b: F64, route: Route, range: Range) {
  require converts_to(a, b, route, range), route.for_range is :unchanged
  require if range.low is some(low) and range.high is some(high) { low <= high }

  claim if range.low is some(low) { low <= b }
  claim if range.high is some(high) { b <= high }
}

proof fn probe_ends_in_range(a: Probe, b: Probe, via: SiteRoutes) {
  require is_probe_converted(a, b, via), keeps_ranges(via)

  claim is_probe_in_range(b)

  prove every i in 0..b.readings.size {
    if b.readings[i] is some(value) { value >= -273.15 }
  } by {
    prove a.readings[i] is not none
  }
}

proof fn site_has_no_stray(site: Site, planned: Routes, via: SiteRoutes) {
  require is_in_range(site), agrees(planned, via), keeps_ranges(via), planned.are_all_still()

  claim measured.is_in_range(site, scope.root(planned))

  // These steps aren't needed, but without them the search is long.
  top = scope.root(planned)
  if site.spare is some(probe) { probe_has_no_stray(probe, top.field("spare", none), via) }
  prove every i in 0..site.probes.size {
    measured.is_in_range(site.probes[i], top.field("probes", none).item("{i}"))
  } by {
    probe_has_no_stray(site.probes[i], top.field("probes", none).item("{i}"), via)
  }
}

proof fn probe_has_no_stray(probe: Probe, at: scope.Scope, via: SiteRoutes) {
  require is_probe_in_range(probe), agrees(at.routes, via), keeps_ranges(via)
  require at.routes.are_all_still()

  claim measured.is_in_range(probe, at)
}

proof fn site_is_reported(site: Site, planned: Routes, via: SiteRoutes, bad: [BadValue]) {
  require measured.is_range_report(site, scope.root(planned), bad), agrees(planned, via)

  claim are_reported(site, via, bad)

  prove every path: Text {
    if is_outside_at(site, via, path) { is_reported(path, bad) }
  } by {
    site_has_outside(site, planned, via, path)
  }
}

proof fn site_has_outside(site: Site, planned: Routes, via: SiteRoutes, path: [u8]) {
  spec top = scope.root(planned)

  require agrees(planned, via)

  claim if is_outside_at(site, via, path) { measured.has_outside(site, top, path) }

  if site.spare is some(probe) {
    probe_has_outside(probe, top.field("spare", none), via, path)
  }

  prove every i in 0..site.probes.size {
    if is_probe_outside_at(site.probes[i], via, "probes[" + "{i}" + "]", path) {
      measured.has_outside(site, top, path)
    }
  } by {
    prove top.field("probes", none).item("{i}").path == "probes[" + "{i}" + "]"
    probe_has_outside(site.probes[i], top.field("probes", none).item("{i}"), via, path)
  }
}

proof fn probe_has_outside(probe: Probe, at: scope.Scope, via: SiteRoutes, path: [u8]) {
  require agrees(at.routes, via), at.path.size > 0

  claim if is_probe_outside_at(probe, via, at.path, path) { measured.has_outside(probe, at, path) }
}
