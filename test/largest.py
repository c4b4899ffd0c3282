#!/usr/bin/env python3
"""Sends the largest inputs that the limits allow, to a register with a product for each plate."""
import os

from served import POSITIONS, add_account, admin, fill_plates, fill_products, full_plates, psql, server, timed

PLATES, SETS, SET_SIZE = 500, 50, 100
PATTERNS = PLATES * POSITIONS
PRODUCTS = int(os.environ.get("PRODUCTS", PLATES))

with server():
    ashok_id, bharat_id = admin.add("/owners", name="अ" * 200), admin.add("/owners", name="Bharat")
    ashok, bharat = add_account("customer", ashok_id), add_account("customer", bharat_id)
    keeper = add_account("storekeeper")
    with timed("fill the register"):
        fill_plates(PLATES, plate_owner=ashok_id, pattern_owner=bharat_id)
        a_pattern_each = f"select id, {PLATES} + id * {PATTERNS // PRODUCTS} from tooling_set"
        fill_products(PRODUCTS, bharat_id, a_pattern_each, on_order=True)
    plates = list(range(1, PLATES + 1))
    patterns = list(range(PLATES + 1, PLATES + PATTERNS + 1))

    with timed("give a product all the sets that it can have"):
        product = keeper.add("/products", customer_id=bharat_id, name="ड" * 200)
        for n in range(SETS):
            keeper.add(f"/products/{product}/sets", tool_ids=patterns[n::PLATES][:SET_SIZE])
        assert keeper.send("POST", f"/products/{product}/sets", {"tool_ids": [1]})[1]["code"] == "too_many_sets"
        assert len(bharat.get(f"/products/{product}/sets")["sets"]) == SETS

    with timed("refuse one more than each limit"):
        spare = keeper.add("/products", customer_id=bharat_id, name="Spare")
        for path, body in [
            ("/tools", dict(owner_id=ashok_id, kind="plate", tag="A", name="A", positions=POSITIONS + 1)),
            (f"/products/{spare}/sets", dict(tool_ids=patterns[: SET_SIZE + 1])),
            ("/releases", dict(action="return", tool_ids=patterns[: PLATES + 1])),
        ]:
            assert keeper.send("POST", path, body)[0] == 400, path

    with timed("preview a release that open orders hold"):
        plan = ashok.get("/plan?" + "&".join(f"tool_id={id}" for id in plates))
        assert len(plan["unmount"]) == PATTERNS and plan["held_tool_ids"] == plates
        assert plan["lost_products"] == []

    with timed("refuse to add about as many tools as a body can name"):
        small = bharat.add("/releases", action="return", tool_ids=patterns[-1:])
        status, reply = bharat.send("POST", f"/releases/{small}/tools", {"tool_ids": patterns[:10_700]})
        assert (status, reply["code"]) == (409, "too_many_tools"), reply
        bharat.post(f"/releases/{small}/cancel")

    release = ashok.add("/releases", action="return", tool_ids=plates[:1])
    ashok.post(f"/releases/{release}/approve", tool_ids=plates[:1])
    with timed("add as many tools as a release has room for"):
        assert ashok.post(f"/releases/{release}/tools", tool_ids=plates[1:])["tool_ids"] == plates

    ashok.post(f"/releases/{release}/approve", tool_ids=plates)
    packed = dict(tool_ids=plates, unmounted=full_plates(plates, patterns))
    completion = ("POST", f"/releases/{release}/complete", packed)
    with timed("refuse to complete it"):
        status, reply = keeper.send(*completion)
        assert status == 409 and "held_by_order" in str(reply), (status, reply)

    with timed("plan them as a lot, and refuse that and a new order"):
        assert ashok.get(f"/releases/{release}/plan?" + "&".join(f"tool_id={id}" for id in plates)) == plan
        status, reply = keeper.send("POST", f"/releases/{release}/lots", packed)
        assert (status, reply["code"]) == (409, "held_by_order"), reply
        status, reply = keeper.send("POST", "/orders", dict(product_id=product, reference="PO"))
        assert (status, reply["code"]) == (409, "tooling_recalled"), reply

    psql("update casting_order set status = 'closed'")
    with timed("refuse a full report that has the longest ids"):
        longest = range(2**63 - PATTERNS, 2**63)
        wrong = dict(tool_ids=plates, unmounted=full_plates(longest[:PLATES], longest))
        status, reply = keeper.send("POST", f"/releases/{release}/lots", wrong)
        assert (status, reply["code"]) == (409, "unmounting_differs"), reply

    with timed("complete it once the orders have closed"):
        assert keeper.succeed(*completion)["status"] == "completed"

    with timed("read the plan that was carried out"):
        plan = keeper.get(f"/releases/{release}/plan")
        assert [mount["pattern"]["id"] for mount in plan["unmount"]] == patterns
        assert len(plan["lost_products"]) == PRODUCTS + 1

    with timed("list its lot"):
        assert [lot["plan"] for lot in keeper.get(f"/releases/{release}/lots")["items"]] == [plan]

    with timed("sell as many tools as a release holds"):
        sold = patterns[:PLATES]
        sale = bharat.add("/releases", action="transfer", tool_ids=sold, buyer_id=ashok_id)
        bharat.post(f"/releases/{sale}/approve", tool_ids=sold)
        keeper.post(f"/releases/{sale}/complete", tool_ids=sold)

    with timed("read a full page of each list"):
        for path in ["/tools", "/products", "/orders"]:
            assert len(bharat.get(path + "?limit=100")["items"]) == 100
        assert keeper.get("/mounts")["items"] == []
        assert len(keeper.get("/releases")["items"]) == 3
