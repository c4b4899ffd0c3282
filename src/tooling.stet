// What a product is made with, and whether it could still be made if some tools left their owner.
import sql { Row }
import server/row_ids { Id }
import ./access { Owners, Sets, Tools, foundry_id }

// One tool of a set, as it stands now.
pub data Member is Row {
  tool_id: Id<Tools>,
  owner_id: Id<Owners>,
  is_stored: Bool,
  needs_plate: Bool,
  plate_id: Id<Tools>?,  // the plate that it's mounted on
  plate_owner_id: Id<Owners>?,
}

// All that it takes to make a product in one way. The product's other sets are its alternatives.
pub data ToolingSet { id: Id<Sets>, members: List<Member> }

pub fn ToolingSet.tools_and_plates(self) -> List<Id<Tools>> {
  @members.map(member => member.tool_id) + @members.filter_map(member => member.plate_id)
}

// Tools that leave their owner. They leave the store too, unless they're sold to a buyer.
pub data Leaving { tools: Set<Id<Tools>> = Set(), buyer_id: Id<Owners>? = none }

pub fn Leaving.new(tools: [Id<Tools>], buyer_id: Id<Owners>?) -> Leaving {
  Leaving { tools: Set.of(tools), buyer_id }
}

pub fn Leaving.has(self, tool: Id<Tools>) -> Bool { @tools.has(tool) }

spec fn stays_mounted(
  pattern_leaves: Bool,
  pattern_owner: Id<Owners>,
  plate_leaves: Bool,
  plate_owner: Id<Owners>,
  buyer_id: Id<Owners>?,
) -> Bool {
  match (pattern_leaves, plate_leaves) {
    (false, false) => true
    (true, true) => buyer_id is not none
    (false, true) => buyer_id == some(pattern_owner)
    (true, false) => buyer_id is some(buyer) and (plate_owner == buyer or plate_owner == foundry_id)
  }
}

// Whether a pattern is still in the store afterward, and on the plate that it's on now.
pub fn Leaving.keeps_position(
  self,
  pattern: Id<Tools>,
  pattern_owner: Id<Owners>,
  plate: Id<Tools>,
  plate_owner: Id<Owners>,
) -> Bool {
  claim result == stays_mounted(@has(pattern), pattern_owner, @has(plate), plate_owner, @buyer_id)

  (pattern_leaves, plate_leaves) = (@has(pattern), @has(plate))
  if not pattern_leaves and not plate_leaves { return true }
  buyer = @buyer_id else return false
  (pattern_leaves or pattern_owner == buyer)
    and (plate_leaves or plate_owner == buyer or plate_owner == foundry_id)
}

// All of the tools of this customer's set stay in the store, and none is sold to someone else. Such
// a set is complete, or will be once its patterns are mounted.
pub spec fn stays_in_store(set: ToolingSet, customer: Id<Owners>, leaving: Leaving) -> Bool {
  every member in set.members {
    member.is_stored and if leaving.has(member.tool_id) { leaving.buyer_id == some(customer) }
  }
}

// A set is complete if it has all of its tools, and each that needs a plate stays mounted on one.
pub spec fn stays_complete(set: ToolingSet, customer: Id<Owners>, leaving: Leaving) -> Bool {
  stays_in_store(set, customer, leaving) and every member in set.members {
    if member.needs_plate {
      member.plate_id is some(plate)
        and member.plate_owner_id is some(plate_owner)
        and leaving.keeps_position(member.tool_id, member.owner_id, plate, plate_owner)
    }
  }
}

// Whether a set would lose the use of this member if one more tool left.
pub spec fn is_broken_by(
  tool: Id<Tools>,
  member: Member,
  customer: Id<Owners>,
  leaving: Leaving,
) -> Bool {
  (member.tool_id == tool and leaving.buyer_id != some(customer))
    or (member.needs_plate
      and member.plate_id is some(plate)
      and member.plate_owner_id is some(plate_owner)
      and not stays_mounted(
        member.tool_id == tool or leaving.has(member.tool_id),
        member.owner_id,
        plate == tool or leaving.has(plate),
        plate_owner,
        leaving.buyer_id,
      ))
}

pub fn ToolingSet.is_complete_after(self, customer: Id<Owners>, leaving: Leaving) -> Bool {
  claim result == stays_complete(self, customer, leaving)

  @members.all(
    member => member.is_in_store_after(customer, leaving) and member.is_ready_after(leaving)
  )
}

pub fn ToolingSet.is_in_store_after(self, customer: Id<Owners>, leaving: Leaving) -> Bool {
  claim result == stays_in_store(self, customer, leaving)

  @members.all(member => member.is_in_store_after(customer, leaving))
}

fn Member.is_in_store_after(self, customer: Id<Owners>, leaving: Leaving) -> Bool {
  @is_stored and (leaving.buyer_id == some(customer) or not leaving.has(@tool_id))
}

fn Member.is_ready_after(self, leaving: Leaving) -> Bool {
  if not @needs_plate { return true }
  (some(plate), some(plate_owner)) = (@plate_id, @plate_owner_id) else return false
  leaving.keeps_position(@tool_id, @owner_id, plate, plate_owner)
}
