#!/usr/bin/env python3
"""Plays the largest game on the built server, scaled and unscaled, and compares its figures and marks with a plain model's."""
import fcntl, http.cookiejar, json, os, random, subprocess, time, urllib.request, uuid
from collections import Counter, defaultdict
from fractions import Fraction

URL = os.environ["URL"]
PAIRS = 36
PARTS_PER_POINT = 12_252_240
SPLITS = {"sixty_forty": 60, "fifty_fifty": 50, "forty_sixty": 40}
ADMIN = {"ADMIN_EMAIL": "admin@example.com", "ADMIN_PASSWORD": "a-password"}
browser = urllib.request.build_opener(
    urllib.request.ProxyHandler({}),
    urllib.request.HTTPCookieProcessor(
        http.cookiejar.CookieJar(http.cookiejar.DefaultCookiePolicy(secure_protocols=("http",)))
    ),
)


def call(export, **arguments):
    headers = {"Content-Type": "application/json", "Origin": URL, "Idempotency-Key": uuid.uuid4().hex}
    request = urllib.request.Request(f"{URL}/_calls/{export}", json.dumps(arguments).encode(), headers)
    with browser.open(request, timeout=30) as reply:
        return json.loads(reply.read() or "null")


def wait_for_server():
    for _ in range(300):
        try:
            return browser.open(f"{URL}/healthz", timeout=5).close()
        except OSError:
            time.sleep(0.1)
    raise SystemExit("The server didn't start.")


def start_game(is_scaled, is_playing=False):
    game = call("games/create", details={"title": "Club Championship", "date": "2027-03-01"})
    for number in range(PAIRS):
        first = {"guest": f"A{number}"}
        if is_playing and number == 0:
            first = {"member": call("pairs/members", game_id=game)[0]["id"]}
        call("pairs/add", game_id=game, first=first, second={"guest": f"B{number}"})
    pair_ids = [pair["id"] for pair in call("games/overview", id=game)["pairs"]]
    plan = {"movement": "mitchell", "rounds": 17, "boards_per_round": 2, "is_scaled": is_scaled}
    call("stages/start_play", id=game, pair_ids=pair_ids, plan=plan)
    return game


def play(game, award_rate):
    """Returns each board's results, as (N–S pair, E–W pair, score). Some are never entered, or are cleared."""
    dice, results = random.Random(1), defaultdict(list)
    overview = call("games/overview", id=game)
    for meeting in overview["schedule"]:
        seats = {side: overview["pairs"][meeting[side] - 1]["id"] for side in ("north_south", "east_west")}
        for board in meeting["boards"]:
            # The later boards miss more results, so that scaling has many different numbers to divide by.
            if dice.random() < (board / 36) ** 3:
                continue
            score = {"points": dice.choice([-7600, -620, -100, 0, 110, 140, 420, 450, 7600])}
            if dice.random() < award_rate:
                score = {"award": dice.choice(list(SPLITS))}
            seen = {"board": board, "table": meeting["table"], "seats": seats}
            call("rulings/set_result", game_id=game, seen=seen, new_score=score, reason="")
            if dice.random() < 0.05:
                seen |= {"status": "ruled", "score": score}
                call("rulings/clear_result", game_id=game, seen=seen, reason="é" * 200)
                continue
            results[board].append((meeting["north_south"], meeting["east_west"], score))
    return results


def expected_deal(results, scale):
    """Returns each pair's points and maximum. `scale` is the most tables that play any one board, or None if unscaled."""
    if len(results) < 2:
        return {}
    maximum, tallies = 2 * ((scale or len(results)) - 1), {}
    scores = [result for result in results if "points" in result[2]]
    for seat, sign in (0, 1), (1, -1):
        for result in results:
            if "award" in result[2]:
                earned = maximum * Fraction(50 + sign * (SPLITS[result[2]["award"]] - 50), 100)
            else:
                # Any two pairs who held the same cards share two points between them.
                leads = [sign * (result[2]["points"] - other[2]["points"]) for other in scores if other != result]
                p = sum(2 if lead > 0 else 1 if lead == 0 else 0 for lead in leads)
                earned = Fraction((p + 1) * scale, len(scores)) - 1 if scale else p + len(results) - len(scores)
            tallies[result[seat]] = (earned, maximum)
    return tallies


def expected_standings(deals):
    earned, available = Counter(), Counter()
    for deal in deals:
        for pair, (points, maximum) in deal.items():
            earned[pair] += points
            available[pair] += maximum
    share = {pair: Fraction(earned[pair], available[pair]) for pair in available}
    best_first = sorted(share.values(), reverse=True)
    return sorted((best_first.index(share[pair]) + 1, pair, earned[pair], available[pair]) for pair in share)


def figures(tally):
    return Fraction(tally["earned_parts"], PARTS_PER_POINT), tally["available"]


def shown_deal(game, board):
    lines = call("travellers/of_board", game_id=game, number=board)["lines"]
    return {
        line["source"][side]["number"]: figures(line[side])
        for line in lines
        for side in ("north_south", "east_west")
        if line[side]["available"] > 0
    }


def check_game(is_scaled, award_rate):
    game = start_game(is_scaled)
    tables = Counter(board for meeting in call("games/overview", id=game)["schedule"] for board in meeting["boards"])
    results = play(game, award_rate)
    deals = {board: expected_deal(results[board], max(tables.values()) if is_scaled else None) for board in tables}
    for board, deal in deals.items():
        assert shown_deal(game, board) == deal, board
    assert call("standings/of_game", game_id=game) is None
    call("stages/end_play", id=game)

    started = time.monotonic()
    rows = call("standings/of_game", game_id=game)["rows"]
    print(f"The standings took {time.monotonic() - started:.3f} s.")
    shown = [(row["place"]["number"], row["pair"]["number"], *figures(row["tally"])) for row in rows]
    assert len(shown) == PAIRS and shown == expected_standings(deals.values()), shown


def is_doubtful(own, others):
    """`own` is a pair's entry, and `others` are the contracts that count on its deal."""
    declarers = [other["declarer"] for other in others if other["strain"] == own["strain"]]
    partnership = ("north", "south") if own["declarer"] in ("north", "south") else ("east", "west")
    return own["strain"] != "no_trump" and len(declarers) >= 2 and not set(declarers) & set(partnership)


def check_doubts():
    """The director plays at table 1, where nobody confirms, and sets all the other results after play."""
    game, dice = start_game(is_scaled=False, is_playing=True), random.Random(2)
    overview, entries, others = call("games/overview", id=game), {}, defaultdict(list)

    def save(export, meeting, board, **more):
        seats = {side: overview["pairs"][meeting[side] - 1]["id"] for side in ("north_south", "east_west")}
        contract = {
            "level": dice.randint(1, 7),
            "strain": dice.choice(["clubs", "diamonds", "hearts", "spades", "no_trump"]),
            "doubling": dice.choice(["undoubled", "doubled"]),
            "declarer": dice.choice(["east", "west"] if meeting["table"] == 1 else ["north", "south"] * 4 + ["west"]),
            "tricks": dice.randint(0, 13),
        }
        seen = {"board": board, "table": meeting["table"], "seats": seats}
        call(export, game_id=game, seen=seen, new_score={"contract": contract}, **more)
        return contract

    slots = [(meeting, board) for meeting in overview["schedule"] for board in meeting["boards"]]
    for meeting, board in slots:
        if meeting["table"] == 1:
            entries[board] = save("results/enter", meeting, board)
    call("stages/end_play", id=game)
    for meeting, board in slots:
        if meeting["table"] != 1:
            others[board].append(save("rulings/set_result", meeting, board, reason=""))
    doubtful = sorted(board for board, own in entries.items() if is_doubtful(own, others[board]))
    assert 0 < len(doubtful) < len(entries)

    started = time.monotonic()
    assert call("doubts/in_room", game_id=game) == [{"table": 1, "board": board} for board in doubtful]
    print(f"The room's doubts took {time.monotonic() - started:.3f} s.")
    card = [line for round in call("scorecards/mine", game_id=game)["rounds"] for line in round["lines"]]
    assert sorted(line["entry"]["board"] for line in card if line["is_doubtful"]) == doubtful
    for board in others:
        lines = call("travellers/of_board", game_id=game, number=board)["lines"]
        marked = [line["source"]["entry"]["table"] for line in lines if line["is_doubtful"]]
        assert marked == ([1] if board in doubtful else []), board


# This takes turns with play.sh. Beside this load, Chromium can still be writing to its profile when
# that script removes the folder, which then fails.
fcntl.flock(os.open(os.path.dirname(os.path.abspath(__file__)), os.O_RDONLY), fcntl.LOCK_EX)

server = subprocess.Popen([os.environ["PROGRAM"]], env=os.environ | ADMIN)
try:
    wait_for_server()
    call("account/sign_in", email=ADMIN["ADMIN_EMAIL"], password=ADMIN["ADMIN_PASSWORD"])
    check_game(is_scaled=False, award_rate=0)
    check_game(is_scaled=False, award_rate=0.15)
    check_game(is_scaled=True, award_rate=0.15)
    check_doubts()
finally:
    server.terminate()
    server.wait()
