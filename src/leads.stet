// The changes that the scout has to look into.
import ./changes { cell_count }
import ./grid { Cell, Patch, Row }
import ./jobs { Start }

// Where to look for pieces. An edit may loosen some that don't touch it, but a landing can't.
pub type Scope = within | beside | far_reaching

// A site that has been edited, or where a piece has landed.
pub data Lead {
  rows: Frozen<List<Row>>,
  patch_count: Int,
  scope: Scope,
  step: Int,
  start: Start = :in_a_round,
  key: u64,  // A hash of the rows and the scope. A lead stands for any earlier one with its key.
}

pub fn Lead.new(take rows: List<Row>, scope: Scope, step: Int) -> Lead {
  var key = u64(Int(scope))
  for row in rows {
    for word in [(u64(row.first) << 32) | row.last, row.bits] {
      key = (key ^ word ^ (word >> 29)) *% 0x9e37_79b9_7f4a_7c15
      key ^= key >> 32
    }
  }

  Lead { patch_count: cell_count(rows), rows: Frozen.of(rows), scope, step, key }
}

// The latest lead with each key.
pub type Leads = Map<u64, Lead>

pub fn add_lead(edit leads: Leads, lead: Lead) {
  if leads.get(lead.key) is not some(known) or known.step < lead.step { leads[lead.key] = lead }
}

// How much of a lead is still to be looked through for seeds.
pub type Scan { rows_left: Size, cells_done: Size = 0 }

pub inline fn Scan.new(lead: Lead) -> Scan { Scan { rows_left: lead.rows.size } }

pub inline fn Scan.is_over(self) -> Bool { @rows_left == 0 }

pub inline fn Scan.skip_the_rest(edit self) { @rows_left = 0 }

// The last row comes first, since a search takes a whole stack at once only from its top.
pub fn Scan.next(edit self, lead: Lead) -> Patch {
  row = lead.rows[@rows_left - 1]
  cell = Cell(row.last - @cells_done)
  @cells_done += 1
  if cell == row.first {
    @rows_left -= 1
    @cells_done = 0
  }

  Patch { cell, bits: row.bits }
}
