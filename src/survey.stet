// What a type says about its numbers, before any value is looked at. A TypeWalk finds it.

import ./declaration { Declaration }
import ./failure { BadField }

// A path has `[]` for the items of an array, as in `probes[].depth`.
pub data Field { path: Text, declaration: Declaration }

pub data Survey {
  declared: List<Field> = [],
  undeclared: List<Text> = [],
  flawed: List<BadField> = [],
}
