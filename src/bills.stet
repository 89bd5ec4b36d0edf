// What one turn of the anchors or the levels costs, and who pays for it. Any work that the turn
// queues gets the same cause.
import ./ledger { Cause, Ledger }

// A cell's runs may each have their own level or material, and a turn goes through them one by one.
// These are the kinds of work that one level and one material wouldn't need. Their prices are in
// thirds of a unit, and are set by the times in test/mixes.stet.
pub table Extra           | thirds: Size {
  another_level_to_give   | 1
  another_level_to_spread | 2
  another_level_to_check  | 3
  mixed_levels            | 3  // A level is checked in a cell that has others.
  mixed_joints            | 3  // The strongest of some joints have to be picked out.
  another_joint_to_cross  | 3
  weak_joint              | 3  // A material cuts a path short.
}

pub type Bill { pub readonly cause: Cause, thirds: Size = 0 }

pub inline fn Bill.new(cause: Cause) -> Bill { Bill { cause } }

pub inline fn Bill.add(edit self, extra: Extra) { @thirds += extra.thirds }

// Pays for a turn's own units and its extras.
pub inline fn Bill.pay(self, units: Int, edit fuel: Int, edit ledger: Ledger) {
  claim fuel <= old fuel - units

  cost = units + @thirds / 3
  fuel -= cost
  ledger.charge(@cause, cost)
}
