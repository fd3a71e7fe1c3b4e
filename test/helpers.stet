// What the scripts share. It isn't a .tests file, because a built program can't import one.

import rootmaps { BadLoad, Table, TableBuilder }

// Ends the script unless a rule holds, and says which.
pub fn check(holds: Bool, rule: Str) {
  if holds { return }

  // A built program's panic doesn't show its values.
  Log.line("it should be so that {rule}")
  panic("a rule was broken")
}

// Loads the bytes, or returns why they were refused.
pub fn refusal_of_load(edit builder: TableBuilder, bytes: [u8], base: u64) -> BadLoad? {
  builder.load(bytes, base) catch problem { return problem }
  none
}

// Returns how many calls a table has, and how many descriptions.
pub fn counts(table: Table) -> (Int, Int) { (table.call_count(), table.description_count) }
