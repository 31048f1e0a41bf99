// The package's failures.

pub type FlattenError =
  | name_reused(Text)  // Two different tables have this name, so their rows couldn't be told apart.
  | too_many_copies    // One input would be copied more often than a u64 can count.

pub FlattenError is Shown {
  fn text(self) -> Text {
    match self {
      :name_reused(name) => "two different tables are named \"{name}\""
      :too_many_copies => "one input would be copied more often than 64 bits can count"
    }
  }
}
