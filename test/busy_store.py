#!/usr/bin/env python3
"""Completes a release that takes seconds, while staff go on with work that it doesn't touch."""
import itertools
from concurrent.futures import ThreadPoolExecutor, wait

from served import add_account, admin, full_plates, psql, server, timed

PLATES, POSITIONS, PRODUCTS = 500, 100, 5000
PATTERNS = PLATES * POSITIONS


def fill(owner_id):
    psql(f"""
        insert into tool (owner_id, kind, tag, name, positions, is_loose)
          select {owner_id}, 'plate', lpad(n::text, 50, 'प'), 'Plate', {POSITIONS}, false
          from generate_series(1, {PLATES}) n;
        insert into tool (owner_id, kind, tag, name, is_loose)
          select 1, 'pattern', lpad(n::text, 50, 'स'), 'Pattern', false from generate_series(1, {PATTERNS}) n;
        insert into mount
          select {PLATES} + 1 + n, 1 + n / {POSITIONS}, 1 + n % {POSITIONS}
          from generate_series(0, {PATTERNS - 1}) n;
        insert into product (customer_id, name) select 1, n from generate_series(1, {PRODUCTS}) n;
        insert into tooling_set (product_id) select id from product order by id;
        insert into set_tool select 1 + n % {PRODUCTS}, {PLATES} + n from generate_series(1, {PATTERNS}) n;
        analyze tool, mount, product, tooling_set, set_tool""")


def take_order(keeper, name):
    box = keeper.add("/tools", owner_id=1, kind="core_box", tag=name, name=name)
    product = keeper.add("/products", customer_id=1, name=name)
    keeper.add(f"/products/{product}/sets", tool_ids=[box])
    keeper.add("/orders", product_id=product, reference="PO")


with server():
    owner_id = admin.add("/owners", name="Ashok")
    ashok, keeper = add_account("customer", owner_id), add_account("storekeeper")
    with timed("fill the register"):
        fill(owner_id)

    plates = list(range(1, PLATES + 1))
    release = ashok.add("/releases", action="return", tool_ids=plates)
    ashok.post(f"/releases/{release}/approve", tool_ids=plates)
    report = full_plates(plates, range(PLATES + 1, PLATES + PATTERNS + 1))
    with timed("complete it while orders are taken"), ThreadPoolExecutor(1) as pool:
        completion = pool.submit(keeper.post, f"/releases/{release}/complete", tool_ids=plates, unmounted=report)
        for n in itertools.count():
            if wait([completion], timeout=0.5).done:
                break
            take_order(keeper, f"Hub {n}")

    assert completion.result()["status"] == "completed"
