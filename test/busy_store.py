#!/usr/bin/env python3
"""Completes a release that takes seconds, while staff go on with work that it doesn't touch."""
import itertools
from concurrent.futures import ThreadPoolExecutor, wait

from served import POSITIONS, add_account, admin, fill_plates, fill_products, full_plates, server, timed

PLATES, PRODUCTS = 500, 5000
PATTERNS = PLATES * POSITIONS


def take_order(keeper, name):
    box = keeper.add("/tools", owner_id=1, kind="core_box", tag=name, name=name)
    product = keeper.add("/products", customer_id=1, name=name)
    keeper.add(f"/products/{product}/sets", tool_ids=[box])
    keeper.add("/orders", product_id=product, reference="PO")


with server():
    owner_id = admin.add("/owners", name="Ashok")
    ashok, keeper = add_account("customer", owner_id), add_account("storekeeper")
    with timed("fill the register"):
        fill_plates(PLATES, plate_owner=owner_id, pattern_owner=1)
        fill_products(PRODUCTS, 1, f"select 1 + n % {PRODUCTS}, {PLATES} + n from generate_series(1, {PATTERNS}) n")

    plates = list(range(1, PLATES + 1))
    release = ashok.add("/releases", action="return", tool_ids=plates)
    ashok.post(f"/releases/{release}/approve", tool_ids=plates)
    report = full_plates(plates, range(PLATES + 1, PLATES + PATTERNS + 1))
    with timed("complete it while orders are taken"), ThreadPoolExecutor(1) as pool:
        completion = pool.submit(keeper.post, f"/releases/{release}/complete", tool_ids=plates, unmounted=report)
        for n in itertools.count():
            if wait([completion], timeout=0.5).done:
                break
            take_order(keeper, f"Hub {n}")

    assert completion.result()["status"] == "completed"
