#!/usr/bin/env python3
"""Sells 500 plates to the customer whose patterns fill them, while each pattern has an open order."""
from served import POSITIONS, add_account, admin, fill_plates, fill_products, psql, server, timed

PLATES = 500
PATTERNS = PLATES * POSITIONS

with server():
    ashok_id, bharat_id = admin.add("/owners", name="Ashok"), admin.add("/owners", name="Bharat")
    ashok, keeper = add_account("customer", ashok_id), add_account("storekeeper")
    with timed("fill the register"):
        fill_plates(PLATES, plate_owner=ashok_id, pattern_owner=bharat_id)
        # Each set names its pattern's plate too, so the sale has to change them all.
        with_plates = f"select pattern_id - {PLATES}, unnest(array[pattern_id, plate_id]) from mount"
        fill_products(PATTERNS, bharat_id, with_plates, on_order=True)

    plates = list(range(1, PLATES + 1))
    sale = ashok.add("/releases", action="transfer", tool_ids=plates, buyer_id=bharat_id)

    impeller = keeper.add("/products", customer_id=ashok_id, name="Impeller")
    # An older build could record a set of bare plates, and it still counts.
    psql(f"""
        with added as (insert into tooling_set (product_id) values ({impeller}) returning id)
        insert into set_tool select id, generate_series(1, 100) from added""")
    order = keeper.add("/orders", product_id=impeller, reference="PO")
    ashok.post(f"/releases/{sale}/approve", tool_ids=plates)
    with timed("plan the sale while the seller's order holds it"):
        plan = keeper.get(f"/releases/{sale}/plan")
        assert (plan["held_tool_ids"], plan["free_tool_ids"]) == (plates[:100], plates[100:])

    keeper.post(f"/orders/{order}/close")
    with timed("plan it once that has closed"):
        plan = keeper.get(f"/releases/{sale}/plan")
        assert plan["free_tool_ids"] == plates and plan["unmount"] == []
        assert [product["id"] for product in plan["lost_products"]] == [impeller]

    with timed("complete it"):
        assert keeper.post(f"/releases/{sale}/complete", tool_ids=plates)["status"] == "completed"

    last_pattern, last_plate = PLATES + PATTERNS, PLATES + PATTERNS + PLATES
    [last_set] = keeper.get(f"/products/{PATTERNS}/sets")["sets"]
    assert last_set["is_complete"] and last_set["tool_ids"] == [last_pattern, last_plate]
    assert keeper.get(f"/releases/{sale}/plan") == plan
