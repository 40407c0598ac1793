#!/usr/bin/env python3
# Runs the built server with a roster as large as any fighting game's and thousands of reports, and
# checks that the board and the largest playtest are still right, and quick enough to follow live.
import http.client, json, os, random, subprocess, time, uuid

FIGHTERS, REPORTS, SLOWEST_SECONDS = 90, 5_000, 2
port = int(os.environ["PORT"])
settings = {"ADMIN_EMAIL": "lead@example.com", "ADMIN_PASSWORD": "a-long-password"}
connection = http.client.HTTPConnection("127.0.0.1", port)
headers = {"content-type": "application/json", "origin": os.environ["URL"]}


def call(name, **arguments):
    key = {"idempotency-key": str(uuid.uuid4())}
    connection.request("POST", f"/_calls/{name}", json.dumps(arguments), headers | key)
    reply = connection.getresponse()
    body = reply.read()
    assert reply.status == 200, f"{name}: {reply.status} {body}"
    if cookie := reply.getheader("set-cookie"):
        headers["cookie"] = cookie.split(";")[0]
    return json.loads(body)


def timed(name, **arguments):
    start = time.monotonic()
    result = call(name, **arguments)
    seconds = time.monotonic() - start
    print(f"{name}: {seconds:.3f} s")
    assert seconds < SLOWEST_SECONDS
    return result


def wait_for_server():
    for _ in range(200):
        try:
            return connection.connect()
        except ConnectionRefusedError:
            time.sleep(0.1)
    raise TimeoutError("the server didn't start")


def check():
    wait_for_server()
    call("account/sign_in", email=settings["ADMIN_EMAIL"], password=settings["ADMIN_PASSWORD"])
    profiles = [{"name": f"Fighter {number}", "style": ""} for number in range(FIGHTERS)]
    ids = [call("fighters/add", profile=profile) for profile in profiles]

    dice, played = random.Random(1), set()
    for _ in range(REPORTS):
        a, b = dice.choices(ids, k=2)
        played.add((min(a, b), max(a, b)))
        sides = {"a": {"fighter": a, "version": 1}, "b": {"fighter": b, "version": 1}}
        call("reports/check_in", **sides, verdict="sound", note="Nothing to add. " * 10)

    changed = set(ids[::3])
    for fighter in changed:
        call("changes/post", fighter=fighter, note="Faster jab")

    # Every screen of the game waits for this too.
    assert {it["id"] for it in timed("fighters/list") if it["version"] == 2} == changed

    standings = timed("board/grid")["standings"]
    assert len(standings) == FIGHTERS * (FIGHTERS + 1) // 2
    for standing in standings:
        pair = pair_of(standing)
        tried = "outdated" if changed & set(pair) else "fresh"
        assert standing["status"] == (tried if pair in played else "never_tried"), standing

    bouts = timed("session/plan", wants_fewest=False)["bouts"]
    assert changed <= {fighter for bout in bouts for fighter in pair_of(bout["standing"])}

    fewest = timed("session/plan", wants_fewest=True)["bouts"]
    assert changed <= {fighter for bout in fewest for fighter in pair_of(bout["standing"])}
    assert len(fewest) == len(changed) // 2
    check_playtest(ids)
    check_leaving_out(ids)
    check_retiring(ids)


# Every fighter has three notes to show, each of the greatest length.
def check_playtest(ids):
    for fighter in ids * 3:
        call("changes/post", fighter=fighter, note="拳" * 2_000)

    timed("planning/preview", sheets=12, size=30)
    playtest = timed("planning/start", sheets=12, size=30)
    current = timed("playtests/current")

    # A note is sent once, however many bouts show it.
    assert json.dumps(current, ensure_ascii=False).count("拳") == len(ids) * 3 * 2_000
    sheets = current["sheets"]
    assert [len(sheet["bouts"]) for sheet in sheets] == [30] * 12
    pairs = {pair_of(bout) for sheet in sheets for bout in sheet["bouts"]}
    assert len(pairs) == 360 and {fighter for pair in pairs for fighter in pair} == set(ids)
    assert all(bout["sheet"] for bout in timed("session/plan", wants_fewest=False)["bouts"])

    timed("playtests/join", id=playtest, sheet=12)
    for bout in timed("playtests/mine"):
        call("reports/check_in", a=bout["low"], b=bout["high"], verdict="sound", note="")
    assert timed("playtests/progress") == "30 of 360 played"

    timed("playtests/leave", id=playtest)
    timed("playtests/end", id=playtest)
    assert [it["id"] for it in timed("playtests/past")] == [playtest]
    assert timed("playtests/one", id=playtest)["progress"] == "30 of 360 played"


# The 27 fighters who stay are just enough to fill every sheet.
def check_leaving_out(ids):
    staying, left_out = ids[:27], ids[27:]
    for fighter in staying:
        call("changes/post", fighter=fighter, note="Slower jab")
    for fighter in left_out:
        side = {"fighter": fighter, "version": call("fighters/one", id=fighter)["version"]}
        call("reports/check_in", a=side, b=side, verdict="sound", note="")

    grid = call("board/grid")
    timed("planning/preview", sheets=12, size=30, leave_out=left_out)
    timed("planning/start", sheets=12, size=30, leave_out=left_out)
    current = timed("playtests/current")
    pairs = {pair_of(bout) for sheet in current["sheets"] for bout in sheet["bouts"]}
    assert len(pairs) == 360 and {fighter for pair in pairs for fighter in pair} == set(staying)
    assert current["left_out"] == [it["name"] for it in grid["fighters"] if it["id"] in left_out]
    assert call("board/grid") == grid


def check_retiring(ids):
    by_name = [it["id"] for it in call("fighters/list")]
    retired = set(ids[::2])
    for fighter in retired:
        call("fighters/set_retired", id=fighter, is_retired=True)

    assert [it["id"] for it in timed("board/opponents", fighter=ids[0])] == by_name
    active = [fighter for fighter in by_name if fighter not in retired]
    assert [it["id"] for it in timed("board/opponents", fighter=ids[1])] == active


def pair_of(standing):
    return tuple(standing["matchup"][side]["fighter"] for side in ("low", "high"))


server = subprocess.Popen(
    [os.environ["PROGRAM"]], env=os.environ | settings, stderr=subprocess.DEVNULL
)
try:
    check()
finally:
    connection.close()
    server.terminate()
    server.wait()
