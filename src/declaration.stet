// What a numeric field says about itself.

import ./catalog { Dimension }

pub data Unit { dimension: Dimension, name: Text }

// A count or a pure number has no unit, and is the same in every system.
pub type Declaration { internal unit: Unit? }

pub fn of(take unit: Unit?) -> Declaration { Declaration { unit } }
