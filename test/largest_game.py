#!/usr/bin/env python3
"""Plays the largest game on the built server, scaled and unscaled, and compares its figures with a plain model's."""
import fcntl, http.cookiejar, json, os, random, subprocess, time, urllib.request, uuid
from collections import Counter, defaultdict
from fractions import Fraction

URL = os.environ["URL"]
PAIRS = 36
PARTS_PER_POINT = 12_252_240
SPLITS = {"sixty_forty": 60, "fifty_fifty": 50, "forty_sixty": 40}
ADMIN = {"ADMIN_EMAIL": "admin@example.com", "ADMIN_PASSWORD": "a-password"}
browser = urllib.request.build_opener(
    urllib.request.ProxyHandler({}),
    urllib.request.HTTPCookieProcessor(
        http.cookiejar.CookieJar(http.cookiejar.DefaultCookiePolicy(secure_protocols=("http",)))
    ),
)


def call(export, **arguments):
    headers = {"Content-Type": "application/json", "Origin": URL, "Idempotency-Key": uuid.uuid4().hex}
    request = urllib.request.Request(f"{URL}/_calls/{export}", json.dumps(arguments).encode(), headers)
    with browser.open(request, timeout=30) as reply:
        return json.loads(reply.read() or "null")


def wait_for_server():
    for _ in range(300):
        try:
            return browser.open(f"{URL}/healthz", timeout=5).close()
        except OSError:
            time.sleep(0.1)
    raise SystemExit("The server didn't start.")


def start_game(is_scaled):
    game = call("games/create", details={"title": "Club Championship", "date": "2027-03-01"})
    for number in range(PAIRS):
        call("pairs/add", game_id=game, first={"guest": f"A{number}"}, second={"guest": f"B{number}"})
    pair_ids = [pair["id"] for pair in call("games/overview", id=game)["pairs"]]
    plan = {"movement": "mitchell", "rounds": 17, "boards_per_round": 2, "is_scaled": is_scaled}
    call("stages/start_play", id=game, pair_ids=pair_ids, plan=plan)
    return game


def play(game, award_rate):
    """Returns each board's results, as (N–S pair, E–W pair, score). Some are never entered, or are cleared."""
    dice, results = random.Random(1), defaultdict(list)
    overview = call("games/overview", id=game)
    for meeting in overview["schedule"]:
        seats = {side: overview["pairs"][meeting[side] - 1]["id"] for side in ("north_south", "east_west")}
        for board in meeting["boards"]:
            # The later boards miss more results, so that scaling has many different numbers to divide by.
            if dice.random() < (board / 36) ** 3:
                continue
            score = {"points": dice.choice([-7600, -620, -100, 0, 110, 140, 420, 450, 7600])}
            if dice.random() < award_rate:
                score = {"award": dice.choice(list(SPLITS))}
            seen = {"board": board, "table": meeting["table"], "seats": seats}
            call("rulings/set_result", game_id=game, seen=seen, new_score=score, reason="")
            if dice.random() < 0.05:
                seen |= {"status": "ruled", "score": score}
                call("rulings/clear_result", game_id=game, seen=seen, reason="é" * 200)
                continue
            results[board].append((meeting["north_south"], meeting["east_west"], score))
    return results


def expected_deal(results, scale):
    """Returns each pair's points and maximum. `scale` is the ticket's N, or None."""
    if len(results) < 2:
        return {}
    maximum, tallies = 2 * ((scale or len(results)) - 1), {}
    scores = [result for result in results if "points" in result[2]]
    for seat, sign in (0, 1), (1, -1):
        for result in results:
            if "award" in result[2]:
                earned = maximum * Fraction(50 + sign * (SPLITS[result[2]["award"]] - 50), 100)
            else:
                # Any two pairs who held the same cards share two points between them.
                leads = [sign * (result[2]["points"] - other[2]["points"]) for other in scores if other != result]
                p = sum(2 if lead > 0 else 1 if lead == 0 else 0 for lead in leads)
                earned = Fraction((p + 1) * scale, len(scores)) - 1 if scale else p + len(results) - len(scores)
            tallies[result[seat]] = (earned, maximum)
    return tallies


def expected_standings(deals):
    earned, available = Counter(), Counter()
    for deal in deals:
        for pair, (points, maximum) in deal.items():
            earned[pair] += points
            available[pair] += maximum
    share = {pair: Fraction(earned[pair], available[pair]) for pair in available}
    best_first = sorted(share.values(), reverse=True)
    return sorted((best_first.index(share[pair]) + 1, pair, earned[pair], available[pair]) for pair in share)


def figures(tally):
    return Fraction(tally["earned_parts"], PARTS_PER_POINT), tally["available"]


def shown_deal(game, board):
    lines = call("travellers/of_board", game_id=game, number=board)["lines"]
    return {
        line["source"][side]["number"]: figures(line[side])
        for line in lines
        for side in ("north_south", "east_west")
        if line[side]["available"] > 0
    }


def check_game(is_scaled, award_rate):
    game = start_game(is_scaled)
    tables = Counter(board for meeting in call("games/overview", id=game)["schedule"] for board in meeting["boards"])
    results = play(game, award_rate)
    deals = {board: expected_deal(results[board], max(tables.values()) if is_scaled else None) for board in tables}
    for board, deal in deals.items():
        assert shown_deal(game, board) == deal, board
    assert call("standings/of_game", game_id=game) is None
    call("stages/end_play", id=game)

    started = time.monotonic()
    rows = call("standings/of_game", game_id=game)["rows"]
    print(f"The standings took {time.monotonic() - started:.3f} s.")
    shown = [(row["place"]["number"], row["pair"]["number"], *figures(row["tally"])) for row in rows]
    assert len(shown) == PAIRS and shown == expected_standings(deals.values()), shown


# This takes turns with play.sh. Beside this load, Chromium can still be writing to its profile when
# that script removes the folder, which then fails.
fcntl.flock(os.open(os.path.dirname(os.path.abspath(__file__)), os.O_RDONLY), fcntl.LOCK_EX)

server = subprocess.Popen([os.environ["PROGRAM"]], env=os.environ | ADMIN)
try:
    wait_for_server()
    call("account/sign_in", email=ADMIN["ADMIN_EMAIL"], password=ADMIN["ADMIN_PASSWORD"])
    check_game(is_scaled=False, award_rate=0)
    check_game(is_scaled=False, award_rate=0.15)
    check_game(is_scaled=True, award_rate=0.15)
finally:
    server.terminate()
    server.wait()
