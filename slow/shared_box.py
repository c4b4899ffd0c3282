#!/usr/bin/env python3
"""Releases one core box that's in every set of many products, each with all the sets it can have."""
from served import add_account, admin, psql, server, timed

PRODUCTS, SETS, SET_SIZE, OTHER_TOOLS = 400, 50, 100, 5000

with server():
    ashok_id = admin.add("/owners", name="Ashok")
    ashok, keeper = add_account("customer", ashok_id), add_account("storekeeper")
    box = keeper.add("/tools", owner_id=ashok_id, kind="core_box", tag="Shared", name="Box")
    with timed("fill the register"):
        psql(f"""
            insert into tool (owner_id, kind, tag, name, is_loose)
              select 1, 'other', n, 'Gauge', false from generate_series(1, {OTHER_TOOLS}) n;
            insert into product (customer_id, name) select {ashok_id}, n from generate_series(1, {PRODUCTS}) n;
            insert into tooling_set (product_id) select id from product, generate_series(1, {SETS});
            insert into set_tool select id, {box} from tooling_set;
            insert into set_tool select id, {box} + 1 + (id * {SET_SIZE} + n) % {OTHER_TOOLS}
              from tooling_set, generate_series(1, {SET_SIZE - 1}) n;
            analyze tool, product, tooling_set, set_tool""")

    release = ashok.add("/releases", action="return", tool_ids=[box])
    with timed("plan the release"):
        plan = ashok.get(f"/releases/{release}/plan")
        assert len(plan["lost_products"]) == PRODUCTS

    ashok.post(f"/releases/{release}/approve", tool_ids=[box])
    with timed("complete it"):
        assert keeper.post(f"/releases/{release}/complete", tool_ids=[box])["status"] == "completed"
        assert ashok.get(f"/releases/{release}/plan") == plan
