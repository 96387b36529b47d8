// Fields of one dimension that a system puts in different units.

import units { BadField, Factor, Measured, System, as_declared, convert, si, unit, us_customary }
import ./helpers { refusal }
import ./workshop { Hole, Registry, Shaft, ShopRegistry, shaft, shaft_a, shop, with_thou }

fn is_close(a: F64, b: F64) -> Bool { (a - b).abs() <= 1e-14 * b.abs() }

fn is_close_hole(a: Hole, b: Hole) -> Bool {
  is_close(a.bore, b.bore) and match (a.wear, b.wear) {
    (some(x), some(y)) => is_close(x, y)
    else => a.wear == b.wear
  }
}

fn expect_close(actual: Shaft, expected: Shaft) {
  expect actual.name == expected.name and actual.passes == expected.passes
  expect is_close(actual.length, expected.length) and is_close(actual.twist, expected.twist)
  expect actual.holes.size == expected.holes.size
  for i, hole in actual.holes { expect is_close_hole(hole, expected.holes[i]) }
}

fn shaft_b() -> Shaft { convert(shaft_a, as_declared, shop, with_thou) }

test "each field is converted to its role's unit, and back from it" {
  b = shaft_b()
  expect_close(b, shaft(10.0, (1.5, 1.0), 2.0))
  expect convert([shaft_a, shaft_a].list(), as_declared, shop, with_thou) == [b, b]
  expect_close(convert(b, shop, as_declared, with_thou), shaft_a)
  expect convert(b, shop, shop, with_thou) == b
}

test "a system without roles has each field in its dimension's unit" {
  feet = convert(shaft_a, as_declared, us_customary)
  expect_close(feet, shaft(10.0, (0.125, 1.0 / 12.0), 0.00016666666666666666))
  expect feet.holes[0].wear == 0.00016666666666666666
  expect_close(convert(shaft_b(), shop, si, with_thou), Shaft {
    ..shaft(3.048, (0.0381, 0.0254), 0.0000508),
    twist: F64(2).to_radians(),
  })
}

test "setting a role again replaces its unit, and alters no other field" {
  b = shaft_b()
  metric_bores = convert(b, shop, shop.using_role(:length, "bore", "mm"), with_thou)
  expect_close(metric_bores, shaft(10.0, (38.1, 25.4), 2.0))
  expect metric_bores.length == b.length and metric_bores.holes[0].wear == b.holes[0].wear
}

test "setting a dimension's unit, before or after, leaves its roles alone" {
  b = shaft_b()
  before = us_customary.using(:length, "in").using_role(:length, "bore", "in")
  target = each(shop.using(:length, "in"), before.using_role(:length, "fine", "thou"))
  inches = convert(b, shop, target, with_thou)
  expect is_close(inches.length, 120.0) and inches.holes == b.holes
}

test "a range is checked and reported in the role's unit" {
  wide = shaft(3.048, (63.5, 25.4), 0.0508)
  expect refusal(() => convert(wide, as_declared, shop, with_thou))
    == "holes[0].bore: 2.5 in should be from 1 to 2 in"
}

test "a role's unit that can't be used only spoils the fields that would be in it" {
  wrong = shop.using_role(:length, "bore", "lb")
  (from, to) = each((as_declared, wrong), (wrong, shop), (wrong, wrong))
  expect refusal(() => convert(shaft_a, from, to, with_thou))
    == "holes[].bore: lb measures mass, not length"
  expect refusal(() => convert(shaft_a, as_declared, shop))
    == "holes[].wear: there's no unit called thou"
}

test "a system needs no unit for a dimension whose fields its roles cover" {
  angles = System.of([(:angle, "deg")])
  sparse = angles.using_role(:length, "bore", "in").using_role(:length, "fine", "thou")
  hole = convert(shaft_a.holes[0], as_declared, each(sparse, sparse.using(:length, "?")), with_thou)
  expect is_close_hole(hole, Hole { bore: 1.5, wear: 2.0 })
  expect refusal(() => convert(shaft_a, as_declared, sparse, with_thou))
    == "length: one of the systems has no unit of length"
}

test "the same role in another dimension is a separate thing" {
  expect_close(convert(shaft_a, as_declared, as_declared.using_role(:angle, "fine", "rad")), Shaft {
    ..shaft_a,
    twist: F64(2).to_radians(),
  })
}

test "a role that's given to the wrong dimension is ignored" {
  mistaken = us_customary.using_role(:area, "bore", "in")
  expect convert(Hole { bore: 38.1, wear: none }, as_declared, mistaken).bore == 0.125
}

test "a misspelt role is refused in the source or the target, whatever the record holds" {
  misspelt = us_customary.using_role(:length, "bore", "in").using_role(:length, "fien", "thou")
  other = each(as_declared, si, shop, misspelt)
  (from, to) = each((misspelt, other), (other, misspelt))
  record = each(shaft_a, Shaft { ..shaft_a, holes: [] })
  expect convert(record, from, to, with_thou) fails :bad_fields([
    BadField { path: "holes[].wear", problem: :unknown_role(dimension: :length, role: "fine") },
  ])

  expect refusal(() => convert(record, from, to, with_thou))
    == `holes[].wear: one of the systems has roles for length, but none called "fine"`
}

test "any role in a dimension refuses the other roles, but not a field that has none" {
  system = each(as_declared, si).using_role(:length, "unused", "in")
  expect convert(shaft_a, as_declared, system) fails :bad_fields([
    BadField { path: "holes[].bore", problem: :unknown_role(dimension: :length, role: "bore") },
    BadField { path: "holes[].wear", problem: :unknown_role(dimension: :length, role: "fine") },
  ])
}

test "a missing role is named, even if the other system has no unit for the field" {
  bores_only = System.of([]).using_role(:length, "bore", "in")
  expect convert(shaft_a.holes[0], System.of([]), bores_only) fails :bad_fields([
    BadField { path: "bore", problem: :not_in_system(:length) },
    BadField { path: "wear", problem: :unknown_role(dimension: :length, role: "fine") },
  ])
}

test "the lookup is asked about each name once, and not about an unused role's"
    with Registry = ShopRegistry {} {
  target = shop.using_role(:length, "bore", "thou").using_role(:length, "unused", "cubit")
  _ = convert(shaft_b(), shop, target, name => Registry.find(name))
  expect Registry.find.calls.map(call => call.args.name) == ["m", "ft", "mm", "in", "thou", "deg"]
}

test "a role doesn't make a unit differ from itself, even one that can't be converted to any other" {
  hole = shaft_a.holes[0]
  system = each(as_declared, si.using_role(:length, "bore", "mm").using_role(:length, "fine", "mm"))
  expect convert(hole, as_declared, system, _ => Factor {
    dimension: :length,
    times: 1e200,
    over: 1e200,
  }) == hole
}

type Positive = F64 where it > 0.0
type Cut = plain | slot(width: F64, depth: F32)

Cut is Measured { slot as unit(:length, "ft").role("fine") }

data Jig {
  reach: Int,
  spans: (F32, List<[F64?; 1]>),
  by_name: Map<Text, Box<Positive>>,
  cut: Cut,
  base: F64,
}

Jig is Measured {
  reach as unit(:length, "ft").role("fine").at_least(0.0)
  spans as unit(:length, "ft").role("fine").at_least(0.0)
  by_name as unit(:length, "ft").role("fine")
  base as unit(:length, "ft")
}

fn jig(size: Positive) -> Jig {
  Jig {
    reach: size.to_int() else panic("a whole size"),
    spans: (F32(size), [[size]]),
    by_name: Map.of_pairs([(Text("a"), Box.of(size))]),
    cut: :slot(width: size, depth: F32(size)),
    base: 2.0,
  }
}

test "a role reaches wherever its unit does, and fields can share one" {
  expect convert(jig(2.0), as_declared, us_customary.using_role(:length, "fine", "in")) == jig(24.0)
}

data Steps { none_given: F64, empty: F64, lower: F64, upper: F64, spaced: F64 }

Steps is Measured {
  none_given as unit(:length, "m")
  empty as unit(:length, "m").role("")
  lower as unit(:length, "m").role("a")
  upper as unit(:length, "m").role("A")
  spaced as unit(:length, "m").role("a ")
}

test "a role is any text, and is matched exactly" {
  var target = copy si
  for (role, name) in [("", "cm"), ("a", "mm"), ("A", "um"), ("a ", "km")] {
    target = target.using_role(:length, role, name)
  }

  metres = Steps { none_given: 1.0, empty: 1.0, lower: 1.0, upper: 1.0, spaced: 1.0 }
  expect convert(metres, si, target)
    == Steps { none_given: 1.0, empty: 1e2, lower: 1e3, upper: 1e6, spaced: 1e-3 }
}
