#!/usr/bin/env python3
"""Sends 500 full plates as one lot, and 500 more as a lot each."""
from served import add_account, admin, full_plates, psql, server, timed

PLATES, POSITIONS = 500, 100
PATTERNS = PLATES * POSITIONS


def patterns_on(plates):
    return [2 * PLATES + (plate - 1) * POSITIONS + 1 + n for plate in plates for n in range(POSITIONS)]


with server():
    ashok_id = admin.add("/owners", name="Ashok")
    ashok, keeper = add_account("customer", ashok_id), add_account("storekeeper")
    with timed("fill the register"):
        psql(f"""
            insert into tool (owner_id, kind, tag, name, positions, is_loose)
              select {ashok_id}, 'plate', lpad(n::text, 50, '𑀧'), 'Plate', {POSITIONS}, false
              from generate_series(1, {2 * PLATES}) n;
            insert into tool (owner_id, kind, tag, name, is_loose)
              select 1, 'pattern', lpad(n::text, 50, '𑀲'), 'Pattern', false from generate_series(1, {2 * PATTERNS}) n;
            insert into mount
              select {2 * PLATES} + 1 + n, 1 + n / {POSITIONS}, 1 + n % {POSITIONS}
              from generate_series(0, {2 * PATTERNS - 1}) n;
            insert into product (customer_id, name)
              select 1, lpad(n::text, 200, '𑀠') from generate_series(1, {2 * PATTERNS}) n;
            insert into tooling_set (product_id) select id from product order by id;
            insert into set_tool select id, {2 * PLATES} + id from tooling_set;
            analyze tool, mount, product, tooling_set, set_tool""")

    def approve_return(plates):
        path = f"/releases/{ashok.add('/releases', action='return', tool_ids=plates)}"
        ashok.post(f"{path}/approve", tool_ids=plates)
        return path

    plates = list(range(1, PLATES + 1))
    release = approve_return(plates)
    request = "POST", f"{release}/lots", dict(
        tool_ids=plates, unmounted=full_plates(plates, patterns_on(plates)), reference="𑀠" * 200)
    with timed("send them as one lot"):
        lot = keeper.with_key("first").succeed(*request)
        assert len(lot["plan"]["unmount"]) == len(lot["plan"]["lost_products"]) == PATTERNS

    # The reply is too large to keep for a repeat.
    assert keeper.with_key("first").send(*request)[1]["code"] == "already_done"
    assert keeper.get(f"{release}/lots")["items"] == [lot]

    plates = list(range(2 * PLATES, PLATES, -1))
    release = approve_return(plates)
    with timed("send a lot for each plate"):
        for plate in plates:
            keeper.post(f"{release}/lots", tool_ids=[plate], unmounted=full_plates([plate], patterns_on([plate])))

    with timed("read a full page of them"):
        assert [lot["number"] for lot in keeper.get(f"{release}/lots")["items"]] == list(range(1, 101))

    with timed("join their plans"):
        plan = keeper.get(f"{release}/plan")
        assert [mount["pattern"]["id"] for mount in plan["unmount"]] == patterns_on(plates)
        assert [product["id"] for product in plan["lost_products"]] == list(range(PATTERNS + 1, 2 * PATTERNS + 1))
