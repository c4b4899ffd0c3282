// A foundry's tooling register, on Postgres. Any number of copies can share the database.
// NOTES.md has the rules that must always hold, and README.md says what checks each.

import cores
import keys
import settings
import system
import server/config
import server/db { Db, Tx }
import server/http
import server/row_ids { Id }
import server/verbs
import ./access { Credential, Releases, Role }
import ./accounts
import ./clearance
import ./database
import ./dispatch
import ./lots
import ./mounts
import ./orders
import ./owners
import ./plans
import ./products
import ./releases
import ./sets
import ./survey
import ./tools

// `clearance.clear` decides on what it's given. Whichever route sends a lot, these say that it's
// given the right things. First, the tools and the unmountings are those that the request named.
claim before clearance.clear(_, _, tool_ids, _, _, unmounted) inside db.change {
  any http.has_read<dispatch.NewLot>(_, _, new) returned _ {
    is_permutation(tool_ids, new.tool_ids)
      and tool_ids.is_sorted()
      and unmounted == Set.of(new.unmounted)
  }
}

// The release is the one in the request's path.
claim before clearance.clear(release, _, _, _, _, _) inside db.change {
  any releases.find(_, _, id) returned found {
    found == release and http.has_read<Id<Releases>>(_, _, id) returned _
  }
}

// The sender is the caller.
claim before clearance.clear(_, sender, _, _, _, _) inside db.change {
  any access.find_user(_, _) returned user { sender == user.person }
}

// The survey is of all of the lot's tools.
claim before clearance.clear(_, _, tool_ids, _, around, _) inside db.change {
  any survey.around(_, surveyed) returned found { surveyed == tool_ids and found == around }
}

fn add_routes(edit router: http.Router<Credential>) {
  // Asking for a token has to ignore idempotency keys, and no second route does.
  claim http.Router.ignore_idempotency_keys never called
  claim before verbs.Verbs.change(_, _, _, key) {
    if key == :ignored { not verbs.Verbs.change(key: :ignored) called }
  }

  owners.add_routes(edit router)
  accounts.add_routes(edit router)
  tools.add_routes(edit router)
  mounts.add_routes(edit router)
  products.add_routes(edit router)
  sets.add_routes(edit router)
  orders.add_routes(edit router)
  plans.add_routes(edit router)
  releases.add_routes(edit router)
  dispatch.add_routes(edit router)
  lots.add_routes(edit router)
  router.health("/healthz", () => true)
}

// HOSTS lists the names that the server answers to, and DATABASE_URL names the database.
pub fn main() {
  system.private_file_modes()  // so that this machine's other users can't read what it saves
  host = settings.host("HOST") else "127.0.0.1"
  port = settings.port("PORT") else 8080
  admin_token = Keys.get("ADMIN_TOKEN") else fail config.invalid("ADMIN_TOKEN", "it isn't set")
  if not keys.has_min_size(admin_token, 16) {
    fail config.invalid("ADMIN_TOKEN", "it's under 16 bytes, so it could be guessed")
  }

  http_config = http.Config { max_body: 65_536, staff_role: Int(Role.storekeeper) }

  // Check the settings first, since a migration can't be undone.
  http_config.validate(host)

  // Transactions behave as if they ran one at a time, across all copies of the server. So what a
  // handler has checked is still true when it commits.
  var opened = db.open_from_settings(db.all_serializable())

  // A large completion conflicts with most other writes, so it can only commit while they wait.
  // They wait for half of their own 30 s at most.
  opened.max_write_pause = 15s
  opened.migrate<database.Migrations>()

  // Up to four cores serve requests. They share what's created above, and the database's
  // connections. Each has its own copy of anything that's created inside this call
  // (`stet doc SERVICE.cores`).
  cores.each(config.core_count(port), _ => {
    with Db = opened {
      http.serve(
        host,
        port,
        http_config,
        request => access.sign_in(request, admin_token),
        http.json_errors,
        add_routes,
      )
    }
  })
}
