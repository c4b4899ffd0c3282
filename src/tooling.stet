// What a product is made with, and whether it could still be made if some tools left the store.
import sql { Row }
import server/row_ids { Id }
import ./access { Owners, Sets, Tools }

// One tool of a set, as it stands now.
pub data Member is Row {
  tool_id: Id<Tools>,
  owner_id: Id<Owners>,
  is_stored: Bool,
  needs_plate: Bool,
  plate_id: Id<Tools>?,  // the plate that it's mounted on
}

// All that it takes to make a product in one way. The product's other sets are its alternatives.
pub data ToolingSet { id: Id<Sets>, members: List<Member> }

// A set is complete if all of its tools stay in the store, and each that needs a plate is mounted
// on one that stays too.
pub spec fn stays_complete(set: ToolingSet, leaving: Set<Id<Tools>>) -> Bool {
  every member in set.members {
    member.is_stored
      and not leaving.has(member.tool_id)
      and if member.needs_plate {
        member.plate_id is some(plate_id) and not leaving.has(plate_id)
      }
  }
}

// Such a set is complete, or will be once its patterns are mounted.
pub spec fn stays_in_store(set: ToolingSet, leaving: Set<Id<Tools>>) -> Bool {
  every member in set.members { member.is_stored and not leaving.has(member.tool_id) }
}

pub fn ToolingSet.is_complete_without(self, leaving: Set<Id<Tools>>) -> Bool {
  claim result == stays_complete(self, leaving)

  @members.all(member => member.is_usable_without(leaving))
}

pub fn ToolingSet.is_in_store_without(self, leaving: Set<Id<Tools>>) -> Bool {
  claim result == stays_in_store(self, leaving)

  @members.all(member => member.is_in_store_without(leaving))
}

fn Member.is_in_store_without(self, leaving: Set<Id<Tools>>) -> Bool {
  @is_stored and not leaving.has(@tool_id)
}

fn Member.is_usable_without(self, leaving: Set<Id<Tools>>) -> Bool {
  if not @is_in_store_without(leaving) { return false }
  if not @needs_plate { return true }
  plate_id = @plate_id else return false
  not leaving.has(plate_id)
}
