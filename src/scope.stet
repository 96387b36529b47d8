// What the claims about a whole record know at each place inside it. This shares no code with Spot,
// which does the same job for the walk.

import ./declaration { Declaration }
import ./ranges { Range }
import ./routes { Route, Routes, no_unit }

// The route and the range are those of the nearest field around this place.
pub spec data Scope { routes: Routes, route: Route, range: Range }

pub spec fn root(routes: Routes) -> Scope { Scope { routes, route: no_unit, range: Range {} } }

pub spec fn Scope.field(self, declaration: Declaration?) -> Scope {
  declared = declaration else return root(@routes)
  route = if declared.unit is some(unit) { @routes.get(unit.name) else no_unit } else { no_unit }
  Scope { routes: @routes, route, range: declared.range }
}
