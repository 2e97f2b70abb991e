#!/usr/bin/env python3
"""Runs the built server on the largest jobs that it takes, with several machinists at once.

Each plan is checked against the raw readings, by code that shares nothing with the server's.
"""
import json
import os
import random
import subprocess
import time
import urllib.error
import urllib.request
from concurrent.futures import ThreadPoolExecutor

PARTS, POINTS, READINGS = 500, 20, 12
CUT, PURCHASE = 20, 30
TOKEN = "a token that is only for this test"


def call(method, path, body=None, status=None):
    data = None if body is None else json.dumps(body).encode()
    headers = {"Authorization": f"Bearer {TOKEN}", "Content-Type": "application/json"}
    request = urllib.request.Request(os.environ["URL"] + path, data, headers, method=method)
    try:
        reply = urllib.request.urlopen(request, timeout=60)
    except urllib.error.HTTPError as refusal:
        reply = refusal
    text = reply.read()
    assert reply.status == status if status else reply.status < 300, (path, reply.status, text)
    return json.loads(text) if text else None


def wait_for_server():
    for _ in range(600):
        try:
            return urllib.request.urlopen(os.environ["URL"] + "/healthz")
        except OSError:
            time.sleep(0.1)
    raise SystemExit("the server didn't start")


def at_once(work, items):
    with ThreadPoolExecutor(8) as pool:
        return list(pool.map(work, items))


def timed(what, work):
    start = time.monotonic()
    result = work()
    print(f"{what}: {time.monotonic() - start:.2f} s")
    return result


def near(size, wear=20):
    return [[size + random.randrange(wear) for _ in range(READINGS)] for _ in range(POINTS)]


def fill_job(name, diameters, bores, spare_metal, shaft_wear=20):
    """Returns the job's path, and its parts by id."""
    clearance = {"min_um": 400, "max_um": 600}
    tolerance = {"cut_um": CUT, "purchase_um": PURCHASE}
    job = call("POST", "/jobs",
               {"name": name, "points": POINTS, "clearance": clearance, "tolerance": tolerance})
    path = f"/jobs/{job['id']}"
    new = [
        ("shafts", {"tag": f"R{i}", "min_diameter_um": size - spare_metal,
                    "readings_um": near(size, shaft_wear)})
        for i, size in enumerate(diameters)
    ] + [
        ("sleeves", {"tag": f"B{i}", "outer_diameter_um": size + 20 + spare_metal + 80_000,
                     "min_wall_um": 40_000, "readings_um": near(size)})
        for i, size in enumerate(bores)
    ]
    added = timed(f"{name}, entering", lambda: at_once(
        lambda part: call("POST", f"{path}/{part[0]}", part[1]), new))
    for kind, body in (new[0], new[-1]):
        assert call("POST", f"{path}/{kind}", {**body, "tag": "extra"}, 409)["code"] == "job_full"
    return path, {part["id"]: part for part in added}


def after_cut(part, cut, miss):
    if cut is None or cut["part"] != part["kind"]:
        return part["readings_um"]
    landing = cut["to_um"] + miss
    if part["kind"] == "shaft":
        assert landing >= part["min_diameter_um"]
    else:
        assert part["outer_diameter_um"] - landing >= 2 * part["min_wall_um"]
    keep = min if part["kind"] == "shaft" else max
    return [[keep(reading, landing) for reading in point] for point in part["readings_um"]]


def check_fit(shaft, sleeve):
    for diameters, bores in zip(shaft, sleeve):
        assert all(400 <= bore - diameter <= 600 for diameter in diameters for bore in bores)


def check_depth(cut, min_depth):
    """A cut only stays light if it has no further to go."""
    assert cut is None or cut["depth_um"] >= min_depth or cut["to_um"] == cut["no_further_than_um"]


def checked_plan(name, path, parts):
    plan = timed(f"{name}, planning", lambda: call("GET", f"{path}/plan"))
    seen = [purchase["for_shaft"]["id"] for purchase in plan["purchases"]]
    seen += [sleeve["id"] for sleeve in plan["spare_sleeves"]]
    for pair in plan["fits"] + plan["near_misses"]:
        shaft, sleeve = parts[pair["shaft"]["id"]], parts[pair["sleeve"]["id"]]
        seen += [shaft["id"], sleeve["id"]]
        cut = pair.get("cut")
        check_depth(cut, plan["min_depth_um"])
        for miss in (-CUT, 0, CUT):
            check_fit(after_cut(shaft, cut, miss), after_cut(sleeve, cut, miss))
    for purchase in plan["purchases"]:
        shaft, bore = parts[purchase["for_shaft"]["id"]], purchase["bore"]
        assert bore["max_um"] - bore["min_um"] >= 2 * PURCHASE
        check_depth(purchase.get("turn_first"), plan["min_depth_um"])
        for miss in (-CUT, 0, CUT):
            turned = after_cut(shaft, purchase.get("turn_first"), miss)
            check_fit(turned, [list(bore.values())] * POINTS)
    assert sorted(seen) == sorted(parts), "each part is in the plan once"
    return plan


def deepened_plan(name, path, parts, min_depth):
    call("PUT", f"{path}/min-depth", {"min_depth_um": min_depth})
    plan = checked_plan(f"{name} at a depth of {min_depth}", path, parts)
    assert plan["min_depth_um"] == min_depth
    return plan


def hold(shaft, sleeve):
    return call("POST", "/pairings", {"shaft_id": shaft["id"], "sleeve_id": sleeve["id"]})


def start(pair):
    """Returns the pair's pairing, and the order of its cut if it needs one."""
    pairing, cut = hold(pair["shaft"], pair["sleeve"]), pair.get("cut")
    if cut is None:
        return pairing, None
    return pairing, call("POST", f"/parts/{pair[cut['part']]['id']}/cuts", {"to_um": cut["to_um"]})


def carry_out(pair, parts):
    pairing, order = start(pair)
    if order:
        part = parts[order["part_id"]]
        path = f"/parts/{part['id']}/measurements"
        call("POST", f"/cuts/{order['id']}/finish")
        assert call("POST", path, {"readings_um": part["readings_um"]}, 409)["code"] == "cut_not_shown"
        miss = order["tolerance_um"] * (1 if order["id"] % 2 else -1)
        call("POST", path, {"readings_um": after_cut(part, pair["cut"], miss)})
    call("PUT", f"/pairings/{pairing['id']}/approval")


def mixed_job():
    sizes = lambda: [500_000 + random.randrange(60_000) for _ in range(PARTS)]
    path, parts = fill_job("mixed", sizes(), sizes(), spare_metal=1_000)
    plan = checked_plan("mixed", path, parts)
    assert plan["fits"] and plan["near_misses"] and plan["purchases"]

    counts = [len(plan[kind]) for kind in ("fits", "near_misses")]
    for min_depth in (5_000_000, 100):
        plan = deepened_plan("mixed", path, parts, min_depth)
        assert [len(plan[kind]) for kind in ("fits", "near_misses")] == counts

    pairs = plan["fits"] + plan["near_misses"]
    timed("mixed, carrying out", lambda: at_once(lambda pair: carry_out(pair, parts), pairs))
    done = timed("mixed, planning again", lambda: call("GET", f"{path}/plan"))
    assert [pairing["status"] for pairing in done["pairings"]] == ["approved"] * len(pairs)
    assert done["purchases"] == plan["purchases"] and not done["fits"] + done["near_misses"]
    assert len(call("GET", f"{path}/pairings")["items"]) == len(pairs)
    assert len(call("GET", f"{path}/parts")["items"]) == 100

    narrow = {"min_um": 1, "max_um": 2}
    assert call("PUT", f"{path}/clearance", narrow, 400)["code"] == "tolerance_too_wide"
    call("PUT", f"{path}/tolerance", {"cut_um": 0, "purchase_um": 0})
    changed = call("PUT", f"{path}/clearance", narrow)
    assert len(changed["withdrawn_approvals"]) == len(pairs)


def uneven_job():
    """No sleeve is of any use, and every shaft has to be turned for a new one."""
    path, parts = fill_job("uneven", [500_000] * PARTS, [600_000] * PARTS, spare_metal=0, shaft_wear=180)
    plan = checked_plan("uneven", path, parts)
    assert [task["step"] for task in plan["before_buying"]] == ["turn"] * PARTS
    for min_depth in (100, 5_000_000):
        assert deepened_plan("uneven", path, parts, min_depth)["before_buying"] == plan["before_buying"]


def tied_job():
    """Each shaft fits a few sleeves of about its size, so settling a tie can move a long chain."""
    diameters = random.sample(range(500_000, 500_000 + 30 * PARTS, 30), PARTS)
    bores = [size + 500 for size in random.sample(diameters, PARTS - 10)] + [600_000] * 10
    path, parts = fill_job("tied", diameters, bores, spare_metal=100)
    plan = checked_plan("tied", path, parts)
    assert plan["purchases"]

    # The job is full, so a spare makes room for each delivery.
    def deliver(purchase, spare):
        call("DELETE", f"/parts/{spare['id']}")
        hold(purchase["for_shaft"], call("POST", f"{path}/sleeves", {
            "tag": f"for {purchase['for_shaft']['tag']}", "outer_diameter_um": 900_000,
            "min_wall_um": 40_000, "readings_um": near(purchase["bore"]["min_um"])}))

    while plan["fits"]:
        random.shuffle(plan["fits"])
        half = len(plan["fits"]) // 2
        at_once(lambda pair: hold(pair["shaft"], pair["sleeve"]), plan["fits"][half:])
        plan["fits"] = sorted(plan["fits"][:half], key=lambda pair: pair["shaft"]["id"])
        if plan["purchases"]:
            deliver(plan["purchases"].pop(), plan["spare_sleeves"].pop())
        later = call("GET", f"{path}/plan")
        for kind in ("fits", "near_misses", "purchases", "spare_sleeves"):
            assert later[kind] == plan[kind], kind


def hardest_job():
    """Every pair needs a cut, and each new shaft wants the same sleeves as all the others."""
    diameters = [600_000 + 100 * i for i in range(PARTS)]
    bores = [500_000 + 100 * i for i in range(PARTS)]
    path, parts = fill_job("hardest", diameters, bores, spare_metal=200_000)
    near_misses = checked_plan("hardest", path, parts)["near_misses"]
    assert len(near_misses) == PARTS
    timed("hardest, 8 plans at once", lambda: at_once(lambda _: call("GET", f"{path}/plan"), range(8)))
    for min_depth in (100_000, 5_000_000):
        assert len(deepened_plan("hardest", path, parts, min_depth)["near_misses"]) == PARTS
    all_on_the_lathe(path, near_misses, parts)


def all_on_the_lathe(path, near_misses, parts):
    """Every pair is held and has an open order, which each new clearance has to be tried on."""
    started = timed("on the lathe, ordering", lambda: at_once(start, near_misses))
    plan = timed("on the lathe, planning", lambda: call("GET", f"{path}/plan"))
    assert plan["before_buying"] == [
        {"part": {"id": order["part_id"], "tag": order["tag"]}, "step": "measure"}
        for order in sorted((order for _, order in started), key=lambda order: order["part_id"])
    ]

    # The orders keep their own tolerance, so it's by that that each clearance is judged.
    for cut_um in (50, 0):
        timed(f"on the lathe, a tolerance of {cut_um}", lambda: call(
            "PUT", f"{path}/tolerance", {"cut_um": cut_um, "purchase_um": 0}))

    timed("on the lathe, a minimum depth", lambda: call(
        "PUT", f"{path}/min-depth", {"min_depth_um": 100}))

    for least, status in ((401, 409), (399, 200)):
        timed(f"on the lathe, a clearance that gets {status}", lambda: call(
            "PUT", f"{path}/clearance", {"min_um": least, "max_um": 600}, status))

    def call_off(work):
        pairing, order = work
        mate = pairing["shaft" if order["kind"] == "sleeve" else "sleeve"]["id"]
        call("POST", f"/parts/{mate}/measurements", {"readings_um": parts[mate]["readings_um"]})
        assert order["tag"] in call("DELETE", f"/pairings/{pairing['id']}", status=409)["error"]
        call("POST", f"/cuts/{order['id']}/cancel")
        call("DELETE", f"/pairings/{pairing['id']}")

    timed("on the lathe, calling off", lambda: at_once(call_off, started))


random.seed(1)
server = subprocess.Popen([os.environ["PROGRAM"]], env={**os.environ, "ADMIN_TOKEN": TOKEN})
try:
    wait_for_server()
    mixed_job()
    uneven_job()
    tied_job()
    hardest_job()
finally:
    server.terminate()
    server.wait()
