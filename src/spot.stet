// Where a walk through a value has got to.

import ./declaration { Declaration }
import ./failure { BadValue, ValueProblem }
import ./routes { Route, Routes }
import ./survey { add_field }

// A spot only borrows its parent, so no path is written out unless a value has to be reported.
pub type Spot {
  routes: read Routes,
  pub readonly route: read Route?,  // This is none where the numbers have no unit.
  parent: read Spot?,
  step: Step,
}

type Step = root | field(Str) | position(Int) | item(Int)

pub fn root(routes: Routes) -> Spot { Spot { routes, route: none, parent: none, step: :root } }

pub fn Spot.field(self, name: Str, declaration: Declaration?) -> Spot {
  Spot { routes: @routes, route: route_for(@routes, declaration), parent: self, step: :field(name) }
}

// A member of a tuple.
pub fn Spot.position(self, index: Int) -> Spot { @inner(:position(index)) }

pub fn Spot.item(self, index: Int) -> Spot { @inner(:item(index)) }

fn Spot.inner(self, step: Step) -> Spot {
  Spot { routes: @routes, route: @route, parent: self, step }
}

fn route_for(routes: Routes, declaration: Declaration?) -> read Route? {
  from routes

  unit = try declaration?.unit
  routes.get(unit.name) else panic("the survey found every declared unit")
}

pub fn Spot.report(self, take problem: ValueProblem) -> BadValue {
  BadValue { path: @path(), problem }
}

fn Spot.path(self) -> Text {
  var path = if @parent is some(parent) { parent.path() } else { "" }
  match @step {
    :root => {}
    :field(name) => add_field(edit path, name)
    :position(index) => add_field(edit path, "{index}")
    :item(index) => path.add("[{index}]")
  }

  path
}
