// Combines first-match tables in sequence, side by side or as fallbacks into one flat table, with
// every row traceable to the rows that produced it.

pub module

import ./core/conditions
import ./core/records
import ./core/tables

pub type Record = records.Record
pub type Entry = records.Entry
pub type Condition = conditions.Condition
pub type Test = conditions.Test
pub type Row = conditions.Row
pub type Table = tables.Table

// The condition that every record matches.
pub fn anything() -> Condition { Condition {} }

// The condition that a field has one of these values.
pub fn one_of(field: Str, values: [Text]) -> Condition { anything().one_of(field, values) }

// The condition that a field has none of these values, or is absent.
pub fn none_of(field: Str, values: [Text]) -> Condition { anything().none_of(field, values) }
