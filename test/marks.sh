#!/bin/sh
# Checks what a mark covers in a user's own package. Unlike the tests here, a user's line for
# Untouched doesn't lend private fields unless it says so.
set -eu
. test/support/user_project.sh

cat > src/main.stet <<'END'
fn main() {}
END

cat > src/headers.stet <<'END'
import lab/units { Untouched }

data Weather { ambient: F64 }
pub data Header { weather: Weather }
pub Header is Untouched { may read }
END

cat > src/main.tests <<'END'
import json { Json }
import zone
import lab/units { Measured, Untouched, as_declared, convert, unit, us_customary }
import ./headers { Header }

type Offset = distinct zone.Offset
type Sealed { level: F64 }
type Closed { level: F64 }
data Saved { name: Text, level: F64 = 0.0 }
data Crate { closed: Closed, saved: List<Saved> }

Saved is Json { skip level }
Offset is Untouched
Sealed is Untouched
Crate is Untouched

data Visit { offset: Offset, sealed: Sealed, crate: Crate, length: F64 }
Visit is Measured { length as unit(:length, "yd") }

fn visit(length: F64) -> Visit {
  Visit {
    offset: Offset(zone.Offset { seconds: 3600, name: "CET" }),
    sealed: Sealed { level: 1.5 },
    crate: Crate { closed: Closed { level: 2.5 }, saved: [Saved { name: "a", level: 3.5 }] },
    length,
  }
}

test "someone else's type, or one that can't be looked inside, is carried as it is" {
  expect convert(visit(1.0), as_declared, us_customary) == visit(3.0)
}

type Lent { level: F64 }
Lent is Untouched { may read }

data Cached { name: Text, level: F64 = 0.0 }
Cached is Json { skip level }
Cached is Untouched

data Tagged<T> { tag: T }
Tagged<T: units.Inspected + Owned + Copy> is Untouched

test "a mark shows lent fields, those that only Json skips, and a generic type's arguments" {
  expect units.check<(Lent, Cached, Tagged<F64>, Tagged<Set<Int>>, Header)>() fails :missing_units([
    "0.level", "1.level", "2.tag", "4.weather.ambient",
  ])
}

type Probe { depth: F64 }
Probe is Measured { may read, build; depth as unit(:length, "m") }

test "a mark doesn't hide a private field that has a unit" {
  expect units.check<Tagged<Probe>>() fails :bad_fields([
    units.BadField { path: "tag.depth", problem: :inside_untouched("Tagged") },
  ])
}
END

stet test
