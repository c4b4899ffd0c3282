#!/usr/bin/env python3
"""Orders the largest product, when each of its patterns and plates is in its own approved sale."""
from served import add_account, admin, psql, server, timed

SETS, SET_SIZE = 50, 100
PATTERNS = SETS * SET_SIZE

with server():
    bharat_id = admin.add("/owners", name="Bharat")
    bharat, keeper = add_account("customer", bharat_id), add_account("storekeeper")
    drum = keeper.add("/products", customer_id=bharat_id, name="Drum")
    with timed("fill the register"):
        # Each of the foundry's patterns has a plate to itself, and release n sells tool n to Bharat.
        psql(f"""
            insert into tool (owner_id, kind, tag, name, is_loose)
              select 1, 'pattern', n, 'Pattern', false from generate_series(1, {PATTERNS}) n;
            insert into tool (owner_id, kind, tag, name, positions, is_loose)
              select 1, 'plate', -n, 'Plate', 1, false from generate_series(1, {PATTERNS}) n;
            insert into mount select n, {PATTERNS} + n, 1 from generate_series(1, {PATTERNS}) n;
            insert into tooling_set (product_id) select {drum} from generate_series(1, {SETS});
            insert into set_tool select 1 + n % {SETS}, n from generate_series(1, {PATTERNS}) n;
            insert into release (owner_id, action, buyer_id, requested_by)
              select 1, 'transfer', {bharat_id}, 1 from tool;
            insert into release_tool select id, id, 1 from release;
            analyze tool, mount, tooling_set, set_tool, release, release_tool""")
        psql(f"update release set status = 'approved', approved_by = 1 where id <= {PATTERNS}")

    order = "POST", "/orders", dict(product_id=drum, reference="PO")
    with timed("take an order, since the patterns stay on the foundry's plates"):
        assert bharat.get(f"/products/{drum}/sets")["can_be_ordered"]
        keeper.succeed(*order)

    psql(f"update release set status = 'approved', approved_by = 1 where id > {PATTERNS}")
    with timed("refuse one, since they'd come off a plate that's sold alone"):
        assert not bharat.get(f"/products/{drum}/sets")["can_be_ordered"]
        status, reply = keeper.send(*order)
        assert status == 409 and reply["error"].endswith(f"release {PATTERNS + 1}."), reply

    psql("""
        insert into lapsed_approval (release_id, owner_id, approved_by) select id, 1, 1 from release;
        insert into lapsed_tool select * from release_tool;
        update release set status = 'requested', approved_by = null;
        analyze lapsed_approval, lapsed_tool, release""")
    with timed("refuse it alike once every approval has lapsed"):
        assert keeper.send(*order) == (status, reply)
