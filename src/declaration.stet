// What a numeric field says about itself.

import ./catalog { Dimension }
import ./ranges { Range }

// Only a field's declared unit has a role, which a system can give a unit of its own.
pub data Unit { dimension: Dimension, name: Text, role: Text? = none }

// A count or a pure number has no unit, and is the same in every system. The range is in `unit`.
pub type Declaration { internal unit: Unit?, internal range: Range }

pub fn of(take unit: Unit?) -> Declaration { Declaration { unit, range: Range {} } }

// Whether a number with this declaration has to be converted or checked, and can't just be copied.
internal fn Declaration.has_unit_or_range(self) -> Bool {
  @unit is not none or @range.low is not none or @range.high is not none
}

// Says what kind of field this is, such as "bore", so that a system can give that kind its own
// unit. A field has at most one role, and a count or a pure number can't have any.
pub fn Declaration.role(self, role: Str) -> Declaration {
  require @unit is some(declared) and declared.role is none

  Declaration { ..self, unit: @unit.map(unit => Unit { ..unit, role }) }
}

// Limits the field to a range, which is given in the field's declared unit and includes both ends.
pub fn Declaration.between(self, low: F64, high: F64) -> Declaration {
  require low <= high

  Declaration { ..self, range: Range { low, high } }
}

pub fn Declaration.at_least(self, low: F64) -> Declaration {
  require low <= (@range.high else F64.infinity())

  Declaration { ..self, range: Range { ..@range, low } }
}

pub fn Declaration.at_most(self, high: F64) -> Declaration {
  require (@range.low else -F64.infinity()) <= high

  Declaration { ..self, range: Range { ..@range, high } }
}
