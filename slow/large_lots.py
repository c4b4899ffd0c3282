#!/usr/bin/env python3
"""Sends 500 full plates as one lot, and 500 more as a lot each."""
from served import POSITIONS, add_account, admin, fill_plates, fill_products, full_plates, server, timed

PLATES = 500
PATTERNS = PLATES * POSITIONS


def patterns_on(plates):
    return [2 * PLATES + (plate - 1) * POSITIONS + 1 + n for plate in plates for n in range(POSITIONS)]


with server():
    ashok_id = admin.add("/owners", name="Ashok")
    ashok, keeper = add_account("customer", ashok_id), add_account("storekeeper")
    with timed("fill the register"):
        fill_plates(2 * PLATES, plate_owner=ashok_id, pattern_owner=1)
        fill_products(2 * PATTERNS, 1, f"select id, {2 * PLATES} + id from tooling_set")

    def approve_return(plates):
        path = f"/releases/{ashok.add('/releases', action='return', tool_ids=plates)}"
        ashok.post(f"{path}/approve", tool_ids=plates)
        return path

    plates = list(range(1, PLATES + 1))
    release = approve_return(plates)
    request = "POST", f"{release}/lots", dict(
        tool_ids=plates, unmounted=full_plates(plates, patterns_on(plates)), reference="𑀠" * 200)
    with timed("send them as one lot"):
        lot = keeper.with_key("first").succeed(*request)
        assert len(lot["plan"]["unmount"]) == len(lot["plan"]["lost_products"]) == PATTERNS

    # The reply is too large to keep for a repeat.
    assert keeper.with_key("first").send(*request)[1]["code"] == "already_done"
    assert keeper.get(f"{release}/lots")["items"] == [lot]

    plates = list(range(2 * PLATES, PLATES, -1))
    release = approve_return(plates)
    with timed("send a lot for each plate"):
        for plate in plates:
            keeper.post(f"{release}/lots", tool_ids=[plate], unmounted=full_plates([plate], patterns_on([plate])))

    with timed("read a full page of them"):
        assert [lot["number"] for lot in keeper.get(f"{release}/lots")["items"]] == list(range(1, 101))

    with timed("join their plans"):
        plan = keeper.get(f"{release}/plan")
        assert [mount["pattern"]["id"] for mount in plan["unmount"]] == patterns_on(plates)
        assert [product["id"] for product in plan["lost_products"]] == list(range(PATTERNS + 1, 2 * PATTERNS + 1))
