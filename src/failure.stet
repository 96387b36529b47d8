// Why a record wasn't converted.

pub type Failure = missing_units(List<Text>)

Failure is Shown {
  fn text(self) -> Text {
    match self {
      :missing_units(paths) => "no unit is declared for {paths.join(", ")}"
    }
  }
}
