// Generated systems, compared with a model that searches the settings that they were made from.

import units { Dimension, Measured, System, as_declared, convert, list_units, si, unit }
import ./helpers { refusal }

// The fields share their declared units and their roles in each way that they can.
data Part { plain: F64, bore: F64, wear: F64, shim: F64, mass: F64, trim: F64 }

Part is Measured {
  plain as unit(:length, "mm")
  bore as unit(:length, "mm").role("bore")
  wear as unit(:length, "mm").role("fine")
  shim as unit(:length, "in").role("fine")
  mass as unit(:mass, "g")
  trim as unit(:mass, "g").role("fine")
}

fn Part.numbers(self) -> [F64; 6] { [@plain, @bore, @wear, @shim, @mass, @trim] }

table Name | text: Str | is_mass: Bool | size: F64 {
  mm       | "mm"      | false         | 0.001
  inch     | "in"      | false         | 0.0254
  metre    | "m"       | false         | 1.0
  gram     | "g"       | true          | 0.001
  pound    | "lb"      | true          | 0.45359237
  kilogram | "kg"      | true          | 1.0
}

type Role = bore | fine | fien

// A field's declaration, or one call of `using` or `using_role`.
data Setting { unit: Name, role: Role? }

const fields = [
  ("plain", Setting { unit: :mm, role: none }),
  ("bore", Setting { unit: :mm, role: :bore }),
  ("wear", Setting { unit: :mm, role: :fine }),
  ("shim", Setting { unit: :inch, role: :fine }),
  ("mass", Setting { unit: :gram, role: none }),
  ("trim", Setting { unit: :gram, role: :fine }),
]

type Start = declared | metric | empty
data Recipe { start: Start, settings: List<Setting> }

fn Recipe.system(self) -> System {
  var system = match @start {
    :declared => as_declared
    :metric => si
    :empty => System.of([])
  }

  for setting in @settings {
    dimension: Dimension = if setting.unit.is_mass { :mass } else { :length }
    system = match setting.role {
      some(role) => system.using_role(dimension, role.name, setting.unit.text)
      none => system.using(dimension, setting.unit.text)
    }
  }

  system
}

// Returns none if the system refuses the field.
fn Recipe.unit_of(self, field: Setting) -> Name? {
  settings = @settings.filter(setting => setting.unit.is_mass == field.unit.is_mass)
  if settings.last_where(setting => setting.role == field.role) is some(own) { return own.unit }
  if field.role is not none and settings.any(setting => setting.role is not none) { return none }
  if settings.last_where(setting => setting.role is none) is some(plain) { return plain.unit }
  match @start {
    :declared => field.unit
    :metric => if field.unit.is_mass { :kilogram } else { :metre }
    :empty => none
  }
}

const part = Part { plain: 1.1, bore: 2.3, wear: 0.7, shim: 13.0, mass: 0.3, trim: 17.9 }

fn try_conversion(from: Recipe, to: Recipe) {
  refused = fields.filter(((_, field)) => from.unit_of(field) is none or to.unit_of(field) is none)
  converted = convert(part, from.system(), to.system()) catch failure {
    expect failure is :bad_fields(bad)
      and bad.map(one => one.path) == refused.map(one => Text(one.0))
    return
  }

  expect refused.is_empty()
  from_list = list_units<Part>(from.system())
  to_list = list_units<Part>(to.system())
  for i, (_, field) in fields {
    (some(source), some(target)) = (from.unit_of(field), to.unit_of(field)) else panic("refused")
    expect from_list[i].unit == source.text and to_list[i].unit == target.text

    (before, after) = (part.numbers()[i], converted.numbers()[i])
    expect (after * target.size / (before * source.size) - 1.0).abs() <= 1e-14
    if source == target { expect after == before }
  }
}

test "a conversion reads and leaves each field in the unit that the model and the list give" (
  from: Recipe,
  to: Recipe,
) {
  try_conversion(from, to)
}

// Most generated systems refuse a field, so this gives them every role before their own settings.
fn Recipe.completed(self) -> Recipe {
  Recipe { ..self, settings: fields.map(((_, field)) => field) + @settings }
}

test "the same goes for systems that have every role" (from: Recipe, to: Recipe) {
  try_conversion(from.completed(), to.completed())
  try_conversion(from.completed(), Recipe { start: to.start, settings: [] })
  try_conversion(Recipe { start: from.start, settings: [] }, to.completed())
}

test "the list fails just when, and just as, a conversion from the declared units does" (
  recipe: Recipe,
) {
  expect refusal(() => list_units<Part>(recipe.system()))
    == refusal(() => convert(part, as_declared, recipe.system()))
}
