#!/usr/bin/env python3
"""Sells 500 plates to the customer whose patterns fill them, while each pattern has an open order."""
from served import add_account, admin, psql, server, timed

PLATES, POSITIONS = 500, 100
PATTERNS = PLATES * POSITIONS

with server():
    ashok_id, bharat_id = admin.add("/owners", name="Ashok"), admin.add("/owners", name="Bharat")
    ashok, keeper = add_account("customer", ashok_id), add_account("storekeeper")
    with timed("fill the register"):
        # Each set names its pattern's plate too, so the sale has to change them all.
        psql(f"""
            insert into tool (owner_id, kind, tag, name, positions, is_loose)
              select {ashok_id}, 'plate', lpad(n::text, 50, '𑀧'), 'Plate', {POSITIONS}, false
              from generate_series(1, {PLATES}) n;
            insert into tool (owner_id, kind, tag, name, is_loose)
              select {bharat_id}, 'pattern', lpad(n::text, 50, '𑀲'), 'Pattern', false
              from generate_series(1, {PATTERNS}) n;
            insert into mount
              select {PLATES} + 1 + n, 1 + n / {POSITIONS}, 1 + n % {POSITIONS}
              from generate_series(0, {PATTERNS - 1}) n;
            insert into product (customer_id, name)
              select {bharat_id}, lpad(n::text, 200, '𑀠') from generate_series(1, {PATTERNS}) n;
            insert into tooling_set (product_id) select id from product order by id;
            insert into set_tool select pattern_id - {PLATES}, unnest(array[pattern_id, plate_id]) from mount;
            insert into casting_order (product_id, reference) select id, 'PO' from product;
            analyze tool, mount, product, tooling_set, set_tool, casting_order""")

    plates = list(range(1, PLATES + 1))
    sale = ashok.add("/releases", action="transfer", tool_ids=plates, buyer_id=bharat_id)

    impeller = keeper.add("/products", customer_id=ashok_id, name="Impeller")
    # An older build could record a set of bare plates, and it still counts.
    psql(f"""
        with added as (insert into tooling_set (product_id) values ({impeller}) returning id)
        insert into set_tool select id, generate_series(1, 100) from added""")
    order = keeper.add("/orders", product_id=impeller, reference="PO")
    ashok.post(f"/releases/{sale}/approve", tool_ids=plates)
    with timed("plan the sale while the seller's order holds it"):
        plan = keeper.get(f"/releases/{sale}/plan")
        assert (plan["held_tool_ids"], plan["free_tool_ids"]) == (plates[:100], plates[100:])

    keeper.post(f"/orders/{order}/close")
    with timed("plan it once that has closed"):
        plan = keeper.get(f"/releases/{sale}/plan")
        assert plan["free_tool_ids"] == plates and plan["unmount"] == []
        assert [product["id"] for product in plan["lost_products"]] == [impeller]

    with timed("complete it"):
        assert keeper.post(f"/releases/{sale}/complete", tool_ids=plates)["status"] == "completed"

    last_pattern, last_plate = PLATES + PATTERNS, PLATES + PATTERNS + PLATES
    [last_set] = keeper.get(f"/products/{PATTERNS}/sets")["sets"]
    assert last_set["is_complete"] and last_set["tool_ids"] == [last_pattern, last_plate]
    assert keeper.get(f"/releases/{sale}/plan") == plan
