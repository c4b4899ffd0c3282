// Decides whether a product can be ordered, when some tooling is due to go.
import server/row_ids { Id }
import ./access { Owners, Releases }
import ./tooling { Leaving, ToolingSet, stays_complete }

// An approved release, and what completing it now would take of a product's tools and their plates.
// A release whose approval has lapsed counts too, for just the tools that were last approved.
pub data Recall { release_id: Id<Releases>, leaving: Leaving }

pub type Outlook = can_be_ordered | no_complete_set | recalled(Id<Releases>)

spec fn breaks(recall: Recall, set: ToolingSet, customer: Id<Owners>) -> Bool {
  stays_complete(set, customer, Leaving {}) and not stays_complete(set, customer, recall.leaving)
}

pub fn outlook(sets: [ToolingSet], customer: Id<Owners>, recalls: [Recall]) -> Outlook {
  claim (result == :can_be_ordered) == any set in sets {
    stays_complete(set, customer, Leaving {})
      and every recall in recalls { stays_complete(set, customer, recall.leaving) }
  }

  claim (result == :no_complete_set)
    == every set in sets { not stays_complete(set, customer, Leaving {}) }

  // A refusal names the lowest id of a release that breaks a set.
  claim if result is :recalled(id) {
    (any set in sets {
      any recall in recalls { recall.release_id == id and breaks(recall, set, customer) }
    })
      and every set in sets {
        every recall in recalls {
          if breaks(recall, set, customer) { id.value <= recall.release_id.value }
        }
      }
  }

  complete = sets.filter(set => set.is_complete_after(customer, Leaving {}))
  breakers = complete.map(set => first_to_break(set, customer, recalls))
  if breakers.any(id => id is none) { return :can_be_ordered }
  :recalled(breakers.filter_map(id => id).min_by(id => id.value) else return :no_complete_set)
}

fn first_to_break(set: ToolingSet, customer: Id<Owners>, recalls: [Recall]) -> Id<Releases>? {
  proved require stays_complete(set, customer, Leaving {})
  claim every recall in recalls {
    if breaks(recall, set, customer) { result is some(id) and id.value <= recall.release_id.value }
  }

  claim if result is some(id) {
    any recall in recalls { recall.release_id == id and breaks(recall, set, customer) }
  }

  // A product can have 10,000 recalls, but at most 200 of them touch one set.
  used = Set.of(set.tools_and_plates())
  breakers = recalls.filter_map(recall => {
    is_touched = recall.leaving.tools.any(tool => used.has(tool))
    if is_touched and not set.is_complete_after(customer, recall.leaving) {
      recall.release_id
    } else {
      none
    }
  })

  breakers.min_by(id => id.value)
}
