// The package's failures.

pub type FlattenError =
  | too_many_rows(Size)  // The flat table would have more rows than this limit.
  | name_reused(Text)  // Two different tables have this name, so their rows couldn't be told apart.
  | too_many_copies  // One input would be copied more often than a u64 can count.

pub FlattenError is Shown {
  fn text(self) -> Text {
    match self {
      :too_many_rows(limit) => "the flat table would have more rows than max_rows, which is {limit}"
      :name_reused(name) => "two different tables are named \"{name}\""
      :too_many_copies => "one input would be copied more often than 64 bits can count"
    }
  }
}

pub type HitsError =
  // There has to be one count for each flat row, and there are this many rows.
  | wrong_length(Size)
  | too_many_hits  // A source row's total doesn't fit in a u64.

pub HitsError is Shown {
  fn text(self) -> Text {
    match self {
      :wrong_length(rows) =>
        "expected {rows.with_noun("hit count", "hit counts")}, one for each flat row"
      :too_many_hits => "a source row was hit more often than 64 bits can count"
    }
  }
}

pub type MissesError =
  // There has to be one count for each flat row, and there are this many rows.
  | wrong_length(Size)
  | none_can_be_unmatched  // Inputs were counted as unmatched, but every input has a flat row.
  | too_many_misses        // A source table's total doesn't fit in a u64.

pub MissesError is Shown {
  fn text(self) -> Text {
    match self {
      :wrong_length(rows) => "{HitsError.wrong_length(rows)}"
      :none_can_be_unmatched => "unmatched has to be 0, since the flat table matches every input"
      :too_many_misses => "a source table was missed more often than 64 bits can count"
    }
  }
}

// Each of these holds what was given.
pub type ListError =
  | backward_range(u64, u64)  // The start is above the end.
  | malformed_subnet(Text)
  | bits_beyond_length(Text)  // The address isn't the subnet's first.

pub ListError is Shown {
  fn text(self) -> Text {
    match self {
      :backward_range(first, last) => "the range {first}-{last} starts above its end"
      :malformed_subnet(given) => "\"{given}\" isn't an IPv4 subnet, such as 10.16.0.0/12"
      :bits_beyond_length(given) => "the subnet \"{given}\" has bits set beyond its length"
    }
  }
}
