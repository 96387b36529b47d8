// What the claims about a whole record know at each place inside it. Spot does the same job for the
// walk, and the only running code that they share is `Routes.get`, whose answers `plan` claims. The
// `opaque`s keep proofs about wide records small.

import ./declaration { Declaration }
import ./numeric { Numeric }
import ./promises
import ./ranges { Range }
import ./reports { BadValue }
import ./routes { Route, Routes, no_unit }

// The route and the range are those of the nearest field around this place.
pub spec data Scope { routes: Routes, route: Route, range: Range, path: [u8] }

pub spec fn root(routes: Routes) -> Scope {
  Scope { routes, route: no_unit, range: Range {}, path: [] }
}

pub spec fn Scope.field(self, name: Str, declaration: Declaration?) -> Scope {
  opaque

  bare = Scope { ..root(@routes), path: dotted(@path, name) }
  declared = declaration else return bare
  route = if declared.unit is some(unit) { @routes.get(unit) else no_unit } else { no_unit }
  Scope { ..bare, route, range: declared.range }
}

pub spec fn Scope.position(self, index: Int) -> Scope {
  Scope { ..self, path: dotted(@path, "{index}") }
}

pub spec fn Scope.item(self, label: [u8]) -> Scope {
  Scope { ..self, path: bracketed(@path, label) }
}

// One of a case's values.
pub spec fn Scope.value(self, name: Str, index: Int, size: Int) -> Scope {
  opaque

  if size == 1 { return self }
  if name.size == 0 { @position(index) } else { Scope { ..self, path: dotted(@path, name) } }
}

pub spec fn dotted(path: [u8], name: [u8]) -> [u8] {
  if path.size == 0 { name } else { path + "." + name }
}

pub spec fn bracketed(path: [u8], label: [u8]) -> [u8] { path + "[" + label + "]" }

// What a claim is looking for in a value.
pub spec type Search =
  | not_inside           // A number that isn't inside its range.
  | not_inside_at([u8])  // The same, with this path.
  | outside_at([u8])     // A number with this path that's outside its range and the margin.
  | large_type           // A record, a tuple, a case or a variant that's too large for the prover.

pub spec fn Scope.finds<N: Numeric>(self, number: N, search: Search) -> Bool {
  match search {
    :not_inside => not promises.is_inside(number, @route, @range)
    :not_inside_at(path) => path == @path and not promises.is_inside(number, @route, @range)
    :outside_at(path) => path == @path and promises.is_outside(number, @route, @range)
    :large_type => false
  }
}

pub spec fn is_reported(path: [u8], bad: [BadValue]) -> Bool {
  opaque

  any value in bad { value.path.bytes == path }
}

// Whether this path is reported as out of range.
pub spec fn is_blamed(path: [u8], bad: [BadValue]) -> Bool {
  opaque

  any value in bad {
    value.path.bytes == path and value.problem is :out_of_range(_, _, _)
  }
}
