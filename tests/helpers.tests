import units { BadValue, Failure }

// The values that a call reports, or an empty list if it succeeds.
pub fn reported<T>(call: fn() -> T fails Failure) -> List<BadValue> {
  _ = call() catch failure {
    :bad_values(values) = failure else panic("the type was refused: {failure}")
    return values
  }

  []
}

// The message that a call fails with.
pub fn refusal<T>(call: fn() -> T fails Failure) -> Text {
  _ = call() catch failure { return "{failure}" }
  "accepted"
}
