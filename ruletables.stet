// Combines first-match tables in sequence, side by side or as fallbacks into one flat table, with
// every row traceable to the rows that produced it.

pub module

import ./core/records

pub type Entry = records.Entry

pub type Record = records.Record
