// Where a walk through a value has got to.

import ./declaration { Declaration }
import ./routes { Route, Routes }

// `route` is for the numbers at this spot, and is none if they have no unit.
pub type Spot { routes: read Routes, route: read Route? }

pub fn root(routes: Routes) -> Spot { Spot { routes, route: none } }

pub fn Spot.field(self, declaration: Declaration?) -> Spot {
  unit = declaration?.unit else return Spot { routes: @routes, route: none }
  route = @routes.get(unit.name) else panic("the survey found every declared unit")
  Spot { routes: @routes, route }
}

pub fn Spot.convert(self, value: F64) -> F64 {
  if @route is some(route) { route.conversion.apply(value) } else { value }
}
