// Where a walk through a value has got to.

import ./declaration { Declaration }
import ./paths { add_field }
import ./ranges { Range }
import ./routes { Route, Routes, no_unit }
import ./scope { Scope, bracketed, dotted }

// A spot only borrows its parent, so no path is written out unless a value has to be reported.
pub type Spot {
  routes: read Routes,
  pub readonly route: read Route,
  pub readonly range: Range,
  parent: read Spot?,
  step: Step,
}

type Step = root | field(Str) | position(Int) | item(Int) | key(Str)

// Whether every number at this spot, or inside it, stays as it is.
pub spec fn Spot.is_still(self) -> Bool {
  opaque

  @route.is_still() and @routes.are_all_still()
}

pub spec fn Spot.scope(self) -> Scope {
  opaque

  Scope { routes: @routes, route: @route, range: @range, path: @written() }
}

spec fn Spot.written(self) -> [u8] {
  outer = if @parent is some(parent) { parent.written() } else { [] }
  match @step {
    :root => outer
    :field(name) => dotted(outer, name)
    :position(index) => dotted(outer, "{index}")
    :item(index) => bracketed(outer, "{index}")
    :key(key) => bracketed(outer, key)
  }
}

pub fn root(routes: Routes) -> Spot {
  Spot { routes, route: no_unit, range: Range {}, parent: none, step: :root }
}

// Without `inline`, a conversion takes up to twice as long.
pub inline fn Spot.field(self, name: Str, declaration: Declaration?) -> Spot {
  claim identical(result.scope(), @scope().field(name, declaration))
  claim if @is_still() { result.is_still() }

  Spot {
    routes: @routes,
    route: @routes.for_field(declaration),
    range: declaration?.range else Range {},
    parent: self,
    step: :field(name),
  }
}

// A member of a tuple.
pub fn Spot.position(self, index: Int) -> Spot { @inner(:position(index)) }

pub fn Spot.item(self, index: Int) -> Spot { @inner(:item(index)) }

pub fn Spot.key(self, key: Str) -> Spot { @inner(:key(key)) }

// One of a case's values.
pub fn Spot.value(self, name: Str, index: Int, size: Int) -> Spot {
  claim identical(result.scope(), @scope().value(name, index, size))
  claim if @is_still() { result.is_still() }

  if size == 1 { self } else if name.is_empty() { @position(index) } else { @inner(:field(name)) }
}

fn Spot.inner(self, step: Step) -> Spot {
  Spot { routes: @routes, route: @route, range: @range, parent: self, step }
}

pub fn Spot.path(self) -> Text {
  claim result.bytes == @written()

  var path = if @parent is some(parent) { parent.path() } else { "" }
  match @step {
    :root => {}
    :field(name) => add_field(edit path, name)
    :position(index) => add_field(edit path, "{index}")
    :item(index) => path.add("[{index}]")
    :key(key) => path.add("[{key}]")
  }

  path
}
