#!/usr/bin/env python3
# Runs the built server with 30 lines of the greatest length and a long history, announces a
# closure of all of them, restarts it, and checks that it still answers correctly, and can undo the
# clearing of that closure.
import json, os, subprocess, time, urllib.request, uuid

LINES, STOPS, CLEARED = 30, 100, 500
STRETCHES = LINES * 80 + 19
browser = urllib.request.build_opener(urllib.request.HTTPCookieProcessor())


def call(export, **arguments):
    headers = {"Content-Type": "application/json", "Idempotency-Key": str(uuid.uuid4())}
    address = f"{os.environ['URL']}/_calls/{export}"
    request = urllib.request.Request(address, json.dumps(arguments).encode(), headers)
    with browser.open(request, timeout=60) as reply:
        return json.loads(reply.read() or "null")


def start():
    admin = {"ADMIN_EMAIL": "admin@example.com", "ADMIN_PASSWORD": "a-long-test-password"}
    server = subprocess.Popen([os.environ["PROGRAM"]], env=os.environ | admin, stderr=subprocess.DEVNULL)
    for _ in range(300):
        try:
            call("account/sign_in", email=admin["ADMIN_EMAIL"], password=admin["ADMIN_PASSWORD"])
            return server
        except OSError:
            time.sleep(0.1)
    server.kill()
    raise SystemExit("the server didn't start")


def report(line, position):
    first, second = line["stops"][position : position + 2]
    stretch = {"from": first["stop_id"], "to": second["stop_id"]}
    call("reports/add", stretches=[stretch], details={"cause": "snow", "message": "ä" * 300})


def fill():
    # Every line has the same stops 40 to 59, and can turn at each tenth stop and at its end.
    for number in range(1, LINES + 1):
        names = [f"Yhteinen {i}" if 40 <= i < 60 else f"Pysäkki {number}/{i}" for i in range(STOPS)]
        stops = [
            {"name": name.ljust(40, "ö"), "can_turn": i % 10 == 0 or i == STOPS - 1}
            for i, name in enumerate(names)
        ]
        call("planning/add_line", plan={"number": str(number), "color": "blue", "stops": stops})

    lines = call("service/current")["lines"]
    check_trip_is_cheap(lines)
    for _ in range(CLEARED + 1):
        report(lines[0], 45)
    for opened in call("reports/open")[:CLEARED]:
        call("reports/clear", seen=opened["problem"], stretches=opened["problem"]["stretches"])

    pairs = [pair for line in lines for pair in zip(line["stops"], line["stops"][1:])]
    everything = [{"from": first["stop_id"], "to": second["stop_id"]} for first, second in pairs]
    call("reports/add", stretches=everything, details={"cause": "event", "starts_at": in_days(1)})


def in_days(days):
    return time.strftime("%Y-%m-%dT%H:%M:%SZ", time.gmtime(time.time() + days * 86400))


def seconds_to_draw(address):
    started = time.monotonic()
    request = urllib.request.Request(os.environ["URL"] + address, headers={"Accept": "text/html"})
    urllib.request.urlopen(request, timeout=60).read()
    return time.monotonic() - started


# The server draws a visitor's first screen, so anyone can have it search for a trip. The two
# screens take turns, and each one's best time counts, so that a busy machine doesn't fail this.
def check_trip_is_cheap(lines):
    stop = f"/stops/{lines[0]['stops'][0]['stop_id']}"
    trip = f"{stop}?to={lines[-1]['stops'][-1]['stop_id']}"
    plain, with_trip = zip(*[(seconds_to_draw(stop), seconds_to_draw(trip)) for _ in range(10)])
    assert min(with_trip) < 3 * min(plain), (with_trip, plain)


def check():
    lines = call("service/current")["lines"]
    assert len(lines) == LINES
    for line in lines:
        assert line["sections"] == [{"first": 0, "last": 40}, {"first": 50, "last": 99}], line["sections"]
    assert call("history/list", query={"search": "yhteinen snow"})["total"] == CLEARED
    assert len(call("planning/stops_in_use")) == LINES * 80 + 20
    check_rename_keeps_edit(lines[-1])
    check_whole_closure(lines)


def check_rename_keeps_edit(line):
    plan = call("planning/plan", id=line["id"])
    stop = next(it for it in call("planning/all_stops") if it["id"] == line["stops"][0]["stop_id"])
    call("planning/rename_stop", id=stop["id"], change={"was": stop["name"], "now": "Eira"})
    assert call("planning/update_line", id=line["id"], change={"was": plan, "now": plan}) == plan


def sections(network):
    return [line["sections"] for line in network["lines"]]


def check_whole_closure(lines):
    [closure] = call("service/current")["coming"]
    assert len(closure["stretches"]) == STRETCHES
    assert sections(call("service/forecast", at=in_days(2))) == [[]] * LINES

    call("reports/cancel", seen=closure, stretches=closure["stretches"][:10])
    call("reports/start_now", seen=call("service/current")["coming"][0])
    started = call("service/current")
    assert sections(started) == [[{"first": 0, "last": 10}]] + [[]] * (LINES - 1)

    closure = started["problems"][-1]
    assert sum(call("reports/clear", seen=closure, stretches=closure["stretches"])) == 1
    assert call("service/current")["lines"] == lines

    newest = call("clearings/recent")[0]
    assert newest["stretches"] == closure["stretches"]
    call("clearings/undo", id=newest["id"])
    restored = call("service/current")
    assert restored["lines"] == started["lines"]
    assert restored["problems"][-1] | {"id": closure["id"]} == closure
    assert call("history/list", query={"search": "undone"})["total"] == 1


for step in (fill, check):
    server = start()
    try:
        step()
    finally:
        server.kill()
        server.wait()
