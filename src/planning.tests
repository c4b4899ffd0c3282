import server/row_ids { Id }
import ./access { Owners, Products, Sets, Tools }
import ./products { Product }
import ./tooling { Leaving, Member, ToolingSet }

const owner_id = Id<Owners>(2)
const customer_id = Id<Owners>(3)

fn ids(numbers: [Int]) -> List<Id<Tools>> { numbers.map(n => Id<Tools>(n)) }
fn leaving(numbers: [Int]) -> Leaving { Leaving(ids(numbers), none) }

fn core_box(id: Int) -> Member {
  Member {
    tool_id: Id<Tools>(id),
    owner_id,
    is_stored: true,
    needs_plate: false,
    plate_id: none,
    plate_owner_id: none,
  }
}

fn pattern(id: Int, plate: Int?) -> Member {
  Member {
    ..core_box(id),
    needs_plate: true,
    plate_id: plate.map(n => Id<Tools>(n)),
    plate_owner_id: plate.map(_ => owner_id),
  }
}

fn ordered_product(sets: [List<Member>]) -> Survey {
  dependent = Dependent {
    product: Product { id: Id<Products>(1), customer_id, name: "Hub" },
    sets: sets.map(members => ToolingSet { id: Id<Sets>(1), members }),
    has_open_order: true,
  }

  Survey { mounts: [], dependents: [dependent] }
}

test "a pattern is unmounted unless its plate does as it does" {
  label = Label { id: Id<Tools>(1), owner_id, tag: "T" }
  mount = LabeledMount { pattern: label, plate: Label { ..label, id: Id<Tools>(9) }, position: 1 }
  survey = Survey { mounts: [mount], dependents: [] }
  expect survey.to_unmount(leaving([1])) == [mount] and survey.to_unmount(leaving([9])) == [mount]
  expect survey.to_unmount(leaving([1, 9])).is_empty() and survey.to_unmount(leaving([])).is_empty()
}

test "parts of two sets don't make an alternative" {
  survey = ordered_product([[pattern(1, 8), core_box(2)], [pattern(3, 9), core_box(4)]])
  expect survey.stranded(leaving([1, 2, 8])).is_empty()
  expect survey.stranded(leaving([1, 4])).size == 1
  expect survey.stranded(leaving([2, 9])).size == 1
}

test "two sets that share a plate are lost together" {
  survey = ordered_product([[pattern(1, 9)], [pattern(2, 9)]])
  expect survey.lost(leaving([1])).is_empty() and survey.lost(leaving([9])).size == 1
}

test "a product isn't lost if each of its sets lacks a tool already" {
  gone = Member { ..core_box(2), is_stored: false }
  expect ordered_product([[core_box(1), gone]]).lost(leaving([1])).is_empty()

  survey = ordered_product([[core_box(1), gone], [core_box(1), pattern(3, none)]])
  expect survey.lost(leaving([1])).size == 1
}

test "a product is lost with its last complete set, even if another is on the shelf" {
  survey = ordered_product([[pattern(1, 9)], [pattern(2, none)]])
  expect survey.lost(leaving([1])).size == 1 and survey.lost(leaving([2])).is_empty()
  expect survey.lost(leaving([1, 2])).size == 1
}

test "of two alternative sets, one is free to leave, in whatever order they're listed" {
  survey = ordered_product([[pattern(1, 8), core_box(2)], [pattern(3, 9), core_box(4)]])
  expect survey.free_tools(ids([1, 3, 4, 2, 5]), none) == leaving([1, 2, 5])
  expect survey.free_tools(ids([9, 1, 2, 3, 8]), none) == leaving([9, 3])
}

fn free_in_sale(survey: Survey, numbers: [Int]) -> List<Int> {
  survey.plan(ids(numbers), customer_id).free.map(id => id.value)
}

test "a pattern isn't free for its buyer while the plate that it needs is held" {
  var survey = ordered_product([[pattern(1, 9), core_box(2)]])
  var for_seller = ordered_product([[pattern(3, 9)]]).dependents[0]
  for_seller.product.customer_id = owner_id
  expect free_in_sale(survey, [1, 2, 9]) == [1, 2, 9]

  survey.dependents.push(for_seller)
  expect free_in_sale(survey, [1, 2, 9]) == [2]
}

test "a tool is free if the sale of a later one leaves the buyer an alternative" {
  var survey = ordered_product([[pattern(1, 8)], [pattern(2, 9)]])
  survey.dependents += ordered_product([[pattern(3, 9)]]).dependents
  expect free_in_sale(survey, [1, 2, 3, 8]) == [1, 2, 8]
}
