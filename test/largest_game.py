#!/usr/bin/env python3
"""Plays the largest game on the built server, and compares its standings with a plain model's."""
import fcntl, http.cookiejar, itertools, json, os, random, subprocess, time, urllib.request, uuid
from collections import Counter, defaultdict
from fractions import Fraction

URL = os.environ["URL"]
PAIRS = 36
PARTS_PER_POINT = 12_252_240
ADMIN = {"ADMIN_EMAIL": "admin@example.com", "ADMIN_PASSWORD": "a-password"}
browser = urllib.request.build_opener(
    urllib.request.ProxyHandler({}),
    urllib.request.HTTPCookieProcessor(
        http.cookiejar.CookieJar(http.cookiejar.DefaultCookiePolicy(secure_protocols=("http",)))
    ),
)


def call(export, **arguments):
    headers = {"Content-Type": "application/json", "Origin": URL, "Idempotency-Key": uuid.uuid4().hex}
    request = urllib.request.Request(f"{URL}/_calls/{export}", json.dumps(arguments).encode(), headers)
    with browser.open(request, timeout=30) as reply:
        return json.loads(reply.read() or "null")


def wait_for_server():
    for _ in range(300):
        try:
            return browser.open(f"{URL}/healthz", timeout=5).close()
        except OSError:
            time.sleep(0.1)
    raise SystemExit("The server didn't start.")


def start_game():
    game = call("games/create", details={"title": "Club Championship", "date": "2027-03-01"})
    for number in range(PAIRS):
        call("pairs/add", game_id=game, first={"guest": f"A{number}"}, second={"guest": f"B{number}"})
    pair_ids = [pair["id"] for pair in call("games/overview", id=game)["pairs"]]
    plan = {"movement": "mitchell", "rounds": 17, "boards_per_round": 2}
    call("stages/start_play", id=game, pair_ids=pair_ids, plan=plan)
    return game


def play(game):
    """Returns each pair's points, by board and direction. Some results are never entered, or are cleared."""
    dice, scores = random.Random(1), defaultdict(dict)
    overview = call("games/overview", id=game)
    for meeting in overview["schedule"]:
        seats = {side: overview["pairs"][meeting[side] - 1]["id"] for side in ("north_south", "east_west")}
        for board in meeting["boards"]:
            if dice.random() < 0.1:
                continue
            points = dice.choice([-7600, -620, -100, 0, 110, 140, 420, 450, 7600])
            seen = {"board": board, "table": meeting["table"], "seats": seats}
            call("rulings/set_result", game_id=game, seen=seen, new_score={"points": points}, reason="")
            if dice.random() < 0.1:
                seen |= {"status": "ruled", "score": {"points": points}}
                call("rulings/clear_result", game_id=game, seen=seen, reason="é" * 200)
                continue
            scores[board, "NS"][meeting["north_south"]] = points
            scores[board, "EW"][meeting["east_west"]] = -points
    return scores


def expected_standings(scores):
    """Any two pairs who held the same cards share two points between them."""
    earned, available = Counter(), Counter()
    for same_cards in scores.values():
        for (pair, own), (_, other) in itertools.permutations(same_cards.items(), 2):
            earned[pair] += 2 if own > other else 1 if own == other else 0
            available[pair] += 2
    share = {pair: Fraction(earned[pair], available[pair]) for pair in available}
    best_first = sorted(share.values(), reverse=True)
    return sorted((best_first.index(share[pair]) + 1, pair, earned[pair], available[pair]) for pair in share)


# This takes turns with play.sh. Beside this load, Chromium can still be writing to its profile when
# that script removes the folder, which then fails.
fcntl.flock(os.open(os.path.dirname(os.path.abspath(__file__)), os.O_RDONLY), fcntl.LOCK_EX)

server = subprocess.Popen([os.environ["PROGRAM"]], env=os.environ | ADMIN)
try:
    wait_for_server()
    call("account/sign_in", email=ADMIN["ADMIN_EMAIL"], password=ADMIN["ADMIN_PASSWORD"])
    game = start_game()
    scores = play(game)
    assert call("standings/of_game", game_id=game) is None
    call("stages/end_play", id=game)

    started = time.monotonic()
    rows = call("standings/of_game", game_id=game)["rows"]
    print(f"The standings took {time.monotonic() - started:.3f} s.")
    shown = [
        (
            row["place"]["number"],
            row["pair"]["number"],
            Fraction(row["tally"]["earned_parts"], PARTS_PER_POINT),
            row["tally"]["available"],
        )
        for row in rows
    ]
    assert len(shown) == PAIRS and shown == expected_standings(scores), shown
finally:
    server.terminate()
    server.wait()
