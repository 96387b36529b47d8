// Ways to look at how a call or a type is refused.

import units { BadValue, Failure, Measured }

// The values that a call reports, or an empty list if it succeeds.
pub fn reported<T>(call: fn() -> T fails Failure) -> List<BadValue> {
  _ = call() catch failure {
    :bad_values(values) = failure else panic("the type was refused: {failure}")
    return values
  }

  []
}

pub fn reported_paths<T>(call: fn() -> T fails Failure) -> List<Text> {
  reported(call).map(bad => bad.path)
}

// The message that a call fails with.
pub fn refusal<T>(call: fn() -> T fails Failure) -> Text {
  _ = call() catch failure { return "{failure}" }
  "accepted"
}

// Why a type is refused, with the paths that the refusal lists.
pub type Verdict =
  | accepted
  | no_unit(List<Text>)
  | inside_mark(List<Text>)
  | shared_unit(List<Text>)

// It panics on a refusal for any other reason, or for a mix of them.
pub fn verdict_on<T: Measured>() -> Verdict {
  units.check<T>() catch failure {
    if failure is :missing_units(paths) { return :no_unit(paths) }
    :bad_fields(fields) = failure else panic("a type has no values")
    paths = fields.map(field => field.path)
    if fields.all(field => field.problem is :inside_untouched(_)) { return :inside_mark(paths) }
    if fields.all(field => field.problem is :may_be_a_count) { return :shared_unit(paths) }
    panic("refused for another reason: {failure}")
  }

  :accepted
}
