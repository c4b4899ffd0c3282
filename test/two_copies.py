#!/usr/bin/env python3
"""Races requests through two copies of the server that share one database."""
from concurrent.futures import ThreadPoolExecutor

from served import PORT, add_account, admin, server

ROUNDS = 25


def race(keeper, first, second, first_by=None):
    """Sends one request to each copy at once, and returns their statuses."""
    callers = [(first_by or keeper).at(PORT), keeper.at(PORT + 1)]
    with ThreadPoolExecutor(2) as pool:
        sent = [pool.submit(caller.send, *request) for caller, request in zip(callers, [first, second])]
        return [reply.result()[0] for reply in sent]


with server(PORT), server(PORT + 1):
    owner_id = admin.add("/owners", name="Ashok")
    ashok, keeper = add_account("customer", owner_id), add_account("storekeeper")

    def add_tool(kind, tag, **more):
        return keeper.add("/tools", owner_id=owner_id, kind=kind, tag=tag, name=tag, **more)

    def add_product(name, boxes):
        product = keeper.add("/products", customer_id=owner_id, name=name)
        for box in boxes:
            keeper.add(f"/products/{product}/sets", tool_ids=[box])
        return product

    def completion(tool):
        release = ashok.add("/releases", action="return", tool_ids=[tool])
        ashok.post(f"/releases/{release}/approve", tool_ids=[tool])
        return "POST", f"/releases/{release}/complete", {"tool_ids": [tool]}

    for n in range(ROUNDS):
        # Two patterns want one position.
        place = {"plate_id": add_tool("plate", f"plate {n}", positions=1), "position": 1}
        mounts = [("PUT", f"/mounts/{add_tool('pattern', f'{side} {n}')}", place) for side in "ab"]
        statuses = race(keeper, *mounts)
        assert sorted(statuses) == [200, 409], statuses

        # An order comes as its only core box leaves.
        box = add_tool("core_box", f"only {n}")
        order = {"product_id": add_product(f"Hub {n}", [box]), "reference": "PO-1"}
        statuses = race(keeper, completion(box), ("POST", "/orders", order))
        assert statuses == [200, 409], statuses

        # An order comes as its only core box is recalled, and holds it just if it was taken.
        box = add_tool("core_box", f"recalled {n}")
        order = {"product_id": add_product(f"Pulley {n}", [box]), "reference": "PO-1"}
        path = f"/releases/{ashok.add('/releases', action='return', tool_ids=[box])}"
        named = {"tool_ids": [box]}
        statuses = race(keeper, ("POST", f"{path}/approve", named), ("POST", "/orders", order), first_by=ashok)
        statuses.append(keeper.send("POST", f"{path}/complete", named)[0])
        assert statuses in ([200, 409, 200], [200, 201, 409]), statuses

        # A release's last two lots are sent at once.
        boxes = [add_tool("core_box", f"{side} lot {n}") for side in "ab"]
        path = f"/releases/{ashok.add('/releases', action='return', tool_ids=boxes)}"
        ashok.post(f"{path}/approve", tool_ids=boxes)
        statuses = race(keeper, *[("POST", f"{path}/lots", {"tool_ids": [box]}) for box in boxes])
        assert statuses == [201, 201] and ashok.get(path)["status"] == "completed", statuses

        # Two releases each count on the other's core box to stay.
        boxes = [add_tool("core_box", f"{side} box {n}") for side in "ab"]
        product = add_product(f"Drum {n}", boxes)
        keeper.add("/orders", product_id=product, reference="PO-2")
        statuses = race(keeper, *map(completion, boxes))
        assert sorted(statuses) == [200, 409], statuses
        assert ashok.get(f"/products/{product}/sets")["can_be_made"]

        # Two releases want one core box.
        wanted = [add_tool("core_box", f"wanted {n}")]
        requests = [("POST", "/releases", {"action": action, "tool_ids": wanted}) for action in ["return", "scrap"]]
        statuses = race(keeper, *requests)
        assert sorted(statuses) == [201, 409], statuses

        # The foundry's pattern is mounted on Ashok's plate as that leaves.
        plate = add_tool("plate", f"leaving {n}", positions=1)
        pattern = keeper.add("/tools", owner_id=1, kind="pattern", tag=f"late {n}", name="Late")
        place = {"plate_id": plate, "position": 1}
        statuses = race(keeper, completion(plate), ("PUT", f"/mounts/{pattern}", place))
        mounted = keeper.get(f"/mounts?pattern_id={pattern}")["items"]
        outcome = statuses, ashok.get(f"/tools/{plate}")["status"], len(mounted)
        assert outcome in (([200, 409], "returned", 0), ([409, 200], "stored", 1)), outcome

        # Two pending releases each have one core box added.
        boxes = [add_tool("core_box", f"{side} listed {n}") for side in "ab"]
        paths = [f"/releases/{ashok.add('/releases', action='return', tool_ids=[box])}" for box in boxes]
        forgotten = {"tool_ids": [add_tool("core_box", f"forgotten {n}")]}
        statuses = race(keeper, *[("POST", f"{path}/tools", forgotten) for path in paths])
        assert sorted(statuses) == [200, 409], statuses

        # A core box is added as the release that missed that one is completed.
        path, box = paths[statuses.index(409)], add_tool("core_box", f"unapproved {n}")
        named = {"tool_ids": ashok.get(path)["tool_ids"]}
        ashok.post(f"{path}/approve", **named)
        statuses = race(keeper, ("POST", f"{path}/tools", {"tool_ids": [box]}), ("POST", f"{path}/complete", named))
        outcome = statuses, ashok.get(path)["status"], ashok.get(f"/tools/{box}")["status"]
        assert outcome in (([200, 409], "requested", "stored"), ([409, 200], "completed", "stored")), outcome
