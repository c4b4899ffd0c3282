// Who is calling, and which rows they may reach. A statement takes each table from one of these
// functions, so a handler can't forget the rule.

import error
import json { Json }
import keys
import sql { Row }
import server/auth
import server/db { Tx }
import server/http { SignedIn }
import server/row_ids { Id }
import server/tables
import server/verbs

// ## Callers
// A handler's first parameter is a User, which is anyone with an account, a Staff, which is a
// storekeeper or a manager, a Storekeeper or a Manager.

// In order of rank, since the library knows a role by its number.
pub type Role = customer | storekeeper | manager
pub Role is Json
pub Role is Row

// An account, and the owner that it belongs to. For staff, that's the foundry.
pub data Person is Row { id: Id<Accounts>, owner_id: Id<Owners>, role: Role }

// Whether they may be shown this owner's tools and products.
pub fn Person.may_see(self, owner_id: Id<Owners>) -> Bool {
  claim if @role == :customer { result == (owner_id == @owner_id) } else { result }

  @role != :customer or owner_id == @owner_id
}

// Whether their approval is this owner's. A storekeeper's never is, since they do the releasing.
pub fn Person.speaks_for(self, owner_id: Id<Owners>) -> Bool {
  claim result == (@owner_id == owner_id and @role is :customer | :manager)

  @owner_id == owner_id and @role != :storekeeper
}

// What a request signed in with. The admin's token is a setting, so it has no hash.
pub type Credential { account_id: Id<Accounts>, token_hash: [u8; 32]? }

pub check User { pub person: Person }

pub User is verbs.Caller<Credential> {
  checks = ["account"]
  fn admit(take by: SignedIn<Credential>, _given: (), edit tx: Tx) -> User {
    find_user(edit tx, by.id)
  }
}

pub check Staff { pub user: User }

pub Staff is verbs.Caller<Credential> {
  checks = ["staff"]
  fn admit(take by: http.Staff<Credential>, _given: (), edit tx: Tx) -> Staff {
    Staff { user: find_user(edit tx, by.id) }
  }
}

// A manager isn't one, so no account can both approve a release and complete it.
pub check Storekeeper { pub user: User, pub staff: Staff }

pub Storekeeper is verbs.Caller<Credential> {
  checks = ["storekeeper"]
  fn admit(take by: http.Staff<Credential>, _given: (), edit tx: Tx) -> Storekeeper {
    user = find_user(edit tx, by.id)
    if user.person.role != :storekeeper { fail error.forbidden("Only a storekeeper does that.") }
    Storekeeper { user, staff: Staff { user } }
  }
}

pub check Manager { pub user: User }

pub Manager is verbs.Caller<Credential> {
  checks = ["manager"]
  role = Int(Role.manager)
  fn admit(take by: SignedIn<Credential>, _given: (), edit tx: Tx) -> Manager {
    Manager { user: find_user(edit tx, by.id) }
  }
}

// The token may have ended since the request signed in, so it's read again in the transaction.
fn find_user(edit tx: Tx, credential: Credential) -> User {
  holders = Accounts.rows().where("token_hash is not distinct from {credential.token_hash}")
  person = tx.find<Person>(holders, credential.account_id)
    else fail error.new(401, "That token has been revoked or replaced.")
  User { person }
}

// The migrations add this owner, and this account, which is a manager.
pub const foundry_id = Id<Owners>(1)
pub const admin_id = Id<Accounts>(1)

// The admin's token is a setting. Every other is stored, as its hash.
pub fn sign_in(request: http.SignInRequest, admin_token: keys.Key) -> auth.SignIn<Credential> {
  proof = auth.verify_key("ADMIN_TOKEN", request.bearer(), admin_token) catch e {
    return auth.key_unavailable(e)
  }

  if proof is not none {
    admin = Credential { account_id: admin_id, token_hash: none }
    return auth.by_proof_lookup_with_id(proof, _ => :found(admin, Int(Role.manager)), account_name)
  }

  auth.by_hash_with_id(request.bearer(), find_credential, account_name)
}

fn find_credential(take hash: [u8; 32]) -> auth.LookupResult<Credential> {
  person = Accounts.whole().find_by_token<Person>("token_hash", hash) else return :unknown
  :found(Credential { account_id: person.id, token_hash: hash }, Int(person.role))
}

// The library keeps idempotency keys under this, so they outlast a token.
fn account_name(credential: Credential) -> Text { "{credential.account_id.value}" }

// ## Accounts

pub type Accounts {}

Accounts is tables.Shared {
  name = "account"
  fixed = ["owner_id", "role"]
}

pub Accounts is row_ids.Table {
  Key = Int
  fn column() -> row_ids.Column { Accounts.whole().ids_in("id") }
}

pub fn accounts_for_manager(_: Manager) -> sql.Writable<Accounts, sql.Everyone> { Accounts.rows() }

// ## Owners

pub type Owners {}
Owners is tables.Shared { name = "owner" }

pub Owners is row_ids.Table {
  Key = Int
  fn column() -> row_ids.Column { Owners.whole().ids_in("id") }
}

pub fn owners_for_staff(_: Staff) -> sql.Writable<Owners, sql.Everyone> { Owners.rows() }

pub fn visible_owners(user: User) -> sql.Rows<Owners> {
  if user.person.role != :customer { return Owners.rows().read_only() }
  Owners.rows().read_only().where("id = {user.person.owner_id}")
}

pub fn check_owner_exists(edit tx: Tx, id: Id<Owners>) {
  if tx.one<Int>("select id from {Owners.rows()} where id = {id}") is none {
    fail error.not_found("There's no owner {id.value}.")
  }
}

// ## Tools

pub type Tools {}

Tools is tables.Shared {
  name = "tool"
  fixed = ["owner_id", "kind", "positions", "is_loose"]
}

pub Tools is row_ids.Table {
  Key = Int
  fn column() -> row_ids.Column { Tools.whole().ids_in("id") }
}

pub fn tools_for_staff(_: Staff) -> sql.Writable<Tools, sql.Everyone> { Tools.rows() }

// A tool's name can give away a product, so a customer sees only its own.
pub fn visible_tools(user: User) -> sql.Rows<Tools> {
  if user.person.role != :customer { return Tools.rows().read_only() }
  Tools.rows().read_only().where("owner_id = {user.person.owner_id}")
}

pub type Mounts {}
Mounts is tables.Shared { name = "mount" }

pub fn mounts_for_staff(_: Staff) -> sql.Writable<Mounts, sql.Everyone> { Mounts.rows() }

// ## Products

pub type Products {}

Products is tables.Shared {
  name = "product"
  fixed = ["customer_id"]
}

pub Products is row_ids.Table {
  Key = Int
  fn column() -> row_ids.Column { Products.whole().ids_in("id") }
}

pub fn products_for_staff(_: Staff) -> sql.Writable<Products, sql.Everyone> { Products.rows() }

pub fn visible_products(user: User) -> sql.Rows<Products> {
  if user.person.role != :customer { return Products.rows().read_only() }
  Products.rows().read_only().where("customer_id = {user.person.owner_id}")
}

pub type Sets {}
Sets is tables.Shared { name = "tooling_set" }

pub Sets is row_ids.Table {
  Key = Int
  fn column() -> row_ids.Column { Sets.whole().ids_in("id") }
}

pub type SetTools {}
SetTools is tables.Shared { name = "set_tool" }

pub fn sets_for_staff(_: Staff) -> sql.Writable<Sets, sql.Everyone> { Sets.rows() }

pub fn set_tools_for_staff(_: Staff) -> sql.Writable<SetTools, sql.Everyone> { SetTools.rows() }

// ## Orders

pub type Orders {}

Orders is tables.Shared {
  name = "casting_order"
  fixed = ["product_id"]
}

pub Orders is row_ids.Table {
  Key = Int
  fn column() -> row_ids.Column { Orders.whole().ids_in("id") }
}

pub fn orders_for_staff(_: Staff) -> sql.Writable<Orders, sql.Everyone> { Orders.rows() }

pub fn visible_orders(user: User) -> sql.Rows<Orders> {
  Orders.rows().read_only().where("product_id in (select product.id from {visible_products(user)})")
}

// ## Releases
// A customer reaches its own, and staff reach everyone's.

pub type Releases {}

Releases is tables.Shared {
  name = "release"
  fixed = ["owner_id", "action", "recipient", "buyer_id"]
}

pub Releases is row_ids.Table {
  Key = Int
  fn column() -> row_ids.Column { Releases.whole().ids_in("id") }
}

pub type ReleaseTools {}
ReleaseTools is tables.Shared { name = "release_tool" }

pub type LapsedApprovals {}
LapsedApprovals is tables.Shared { name = "lapsed_approval" }

pub type LapsedTools {}
LapsedTools is tables.Shared { name = "lapsed_tool" }

pub fn own_releases(user: User) -> sql.Writable<Releases, sql.Everyone> {
  if user.person.role != :customer { return Releases.rows() }
  Releases.rows().restrict_to("owner_id = {user.person.owner_id}")
}

pub fn own_release_tools(user: User) -> sql.Writable<ReleaseTools, sql.Everyone> {
  if user.person.role != :customer { return ReleaseTools.rows() }
  ReleaseTools.rows().restrict_to("owner_id = {user.person.owner_id}")
}

pub fn own_lapsed_approvals(user: User) -> sql.Writable<LapsedApprovals, sql.Everyone> {
  if user.person.role != :customer { return LapsedApprovals.rows() }
  LapsedApprovals.rows().restrict_to("owner_id = {user.person.owner_id}")
}

pub fn own_lapsed_tools(user: User) -> sql.Writable<LapsedTools, sql.Everyone> {
  if user.person.role != :customer { return LapsedTools.rows() }
  LapsedTools.rows().restrict_to("owner_id = {user.person.owner_id}")
}

// ## Lots
// They're seen with their release.

pub type Lots {}
Lots is tables.Shared { name = "lot" }

pub type LotTools {}
LotTools is tables.Shared { name = "lot_tool" }

pub fn lots_for_keeper(_: Storekeeper) -> sql.Writable<Lots, sql.Everyone> { Lots.rows() }

pub fn lot_tools_for_keeper(_: Storekeeper) -> sql.Writable<LotTools, sql.Everyone> {
  LotTools.rows()
}

pub fn visible_lots(user: User) -> sql.Rows<Lots> {
  if user.person.role != :customer { return Lots.rows().read_only() }
  Lots.rows().read_only().where("release_id in (select release.id from {own_releases(user)})")
}

pub fn visible_lot_tools(user: User) -> sql.Rows<LotTools> {
  if user.person.role != :customer { return LotTools.rows().read_only() }
  LotTools.rows().read_only().where("release_id in (select release.id from {own_releases(user)})")
}

// ## Across owners

pub data Register {
  tools: sql.Rows<Tools>,
  mounts: sql.Rows<Mounts>,
  sets: sql.Rows<Sets>,
  set_tools: sql.Rows<SetTools>,
  products: sql.Rows<Products>,
  orders: sql.Rows<Orders>,
  releases: sql.Rows<Releases>,
  release_tools: sql.Rows<ReleaseTools>,
  lapsed_tools: sql.Rows<LapsedTools>,
}

// Everyone's rows, with no caller. package.stet lets only survey.stet call this.
pub fn whole_register() -> Register {
  Register {
    tools: Tools.rows().read_only(),
    mounts: Mounts.rows().read_only(),
    sets: Sets.rows().read_only(),
    set_tools: SetTools.rows().read_only(),
    products: Products.rows().read_only(),
    orders: Orders.rows().read_only(),
    releases: Releases.rows().read_only(),
    release_tools: ReleaseTools.rows().read_only(),
    lapsed_tools: LapsedTools.rows().read_only(),
  }
}
