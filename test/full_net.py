#!/usr/bin/env python3
"""Fills nets to their limits in the built server, and checks that it still answers quickly.

In two, the stations form one long chain, which makes the longest routes, and in one of those every
message but the first is a reply to it. In the third, each station has an operator with the longest
name, who uses all of their lines in the log.
"""
import http.client
import json
import os
import re
import subprocess
import tempfile
import time
import uuid
from concurrent.futures import ThreadPoolExecutor

STATIONS, MESSAGES, LINES_EACH = 100, 999, 400
SLOWEST_SECONDS = 5
ADMIN = {"email": "admin@example.com", "password": "a-long-password"}
END_TO_END = {"origin": 0, "destination": STATIONS - 1, "urgency": "routine", "text": "x" * 1000}


class Client:
    def __init__(self, port):
        self.connection = http.client.HTTPConnection("127.0.0.1", port, timeout=60)
        self.headers = {"content-type": "application/json", "origin": f"http://127.0.0.1:{port}"}
        self.slowest = {}

    def wait_for_server(self):
        for _ in range(300):
            try:
                return self.connection.connect()
            except ConnectionRefusedError:
                time.sleep(0.1)
        raise SystemExit("the server didn't start")

    def call(self, export, status=200, **arguments):
        started = time.monotonic()
        headers = {**self.headers, "idempotency-key": str(uuid.uuid4())}
        self.connection.request("POST", f"/_calls/{export}", json.dumps(arguments), headers)
        reply = self.connection.getresponse()
        body = reply.read()
        assert reply.status == status, (export, reply.status, body)
        self.slowest[export] = max(self.slowest.get(export, 0), time.monotonic() - started)
        if cookies := reply.headers.get_all("set-cookie"):
            self.headers["cookie"] = "; ".join(cookie.split(";")[0] for cookie in cookies)
        return json.loads(body)


def open_chain(client):
    net_id = client.call("nets/open", details={"name": "Full", "frequency": ""})
    for station in range(STATIONS):
        details = {"call_sign": f"K{station}", "location": ""}
        client.call("stations/check_in_by_voice", net_id=net_id, details=details)
    for station in range(1, STATIONS):
        path = {"net_id": net_id, "listener": station, "speaker": station - 1}
        client.call("hearing/set_heard", path=path, is_heard=True)
    return net_id


def tick_the_way_back(client, net_id):
    for station in range(1, STATIONS):
        path = {"net_id": net_id, "listener": station - 1, "speaker": station}
        client.call("hearing/set_heard", path=path, is_heard=True)


def fill_net(client):
    net_id = open_chain(client)
    for _ in range(MESSAGES):
        client.call("messages/log", net_id=net_id, new=END_TO_END)
    refusal = client.call("messages/log", status=400, net_id=net_id, new=END_TO_END)
    assert refusal["message"].startswith("This net is full"), refusal
    return net_id


def check_net(client, net_id):
    queue = client.call("board/of", net_id=net_id)["queue"]
    assert len(queue) == MESSAGES and len(queue[0]["route"]) == STATIONS
    hop = {"from": queue[0]["message"]["position"], "receiver": 1}

    def call():
        client.call("handoffs/call", seen=hop)
        board = client.call("board/of", net_id=net_id)
        assert len(board["queue"]) == MESSAGES - 1
        return board["under_way"]["call"]

    client.call("handoffs/cancel", seen=call())
    client.call("handoffs/not_heard", seen=call())
    assert len(client.call("board/of", net_id=net_id)["stranded"]) == MESSAGES
    client.call("hearing/set_heard", path={"net_id": net_id, "listener": 1, "speaker": 0}, is_heard=True)
    assert client.call("handoffs/record", seen=call())["holder"] == 1
    assert len(client.call("messages/list", net_id=net_id)) == MESSAGES
    assert len(client.call("message_detail/one", net_id=net_id, number=1)["trail"]) == 1
    assert len(client.call("logbook/list", net_id=net_id)) == 1 + STATIONS + MESSAGES + 3 * 2


def check_five_hops(client, net_id):
    was = client.call("nets/one", id=net_id)["summary"]["details"]
    sides = [letter * 40 for letter in "ABCD"]
    client.call("nets/update", id=net_id, change={"was": was, "now": {**was, "side_frequencies": sides}})
    tick_the_way_back(client, net_id)

    # The messages follow one another down the chain, two stations apart.
    for expected in [1, 2, 2, 3, 3, 4, 4, 5]:
        while offered := (board := client.call("board/of", net_id=net_id)).get("next"):
            hop = {"from": offered["message"]["position"], "receiver": offered["route"][1]["id"]}
            client.call("handoffs/call", seen={**hop, "channel": offered["channel"]})
        called = [place["under_way"]["call"] for place in [board, *board["sides"]] if place.get("under_way")]
        assert len(called) == expected and len(board["queue"]) == MESSAGES - expected
        assert client.call("message_detail/one", net_id=net_id, number=MESSAGES)["channel"]
        assert len(client.call("messages/list", net_id=net_id)) == MESSAGES
        for call in called:
            client.call("handoffs/record", seen=call)


def check_replies(client):
    net_id = open_chain(client)
    tick_the_way_back(client, net_id)
    client.call("messages/log", net_id=net_id, new=END_TO_END)
    position = client.call("message_detail/one", net_id=net_id, number=1)["message"]["position"]
    for receiver in range(1, STATIONS):
        client.call("handoffs/call", seen={"from": position, "receiver": receiver})
        call = client.call("board/of", net_id=net_id)["under_way"]["call"]
        position = client.call("handoffs/record", seen=call)

    reply = {"net_id": net_id, "reply_to": 1, "new": {"urgency": "routine", "text": "y" * 1000}}
    for number in range(2, MESSAGES + 1):
        assert client.call("messages/reply", **reply) == number
    refusal = client.call("messages/reply", status=400, **reply)
    assert refusal["message"].startswith("This net is full"), refusal

    listed = client.call("message_detail/one", net_id=net_id, number=1)["replies"]
    assert [it["message"]["number"] for it in listed] == list(range(2, MESSAGES + 1))
    last = client.call("message_detail/one", net_id=net_id, number=MESSAGES)
    assert last["original"] == {"number": 1, "text": END_TO_END["text"]}


def invited(admin, email, server_log):
    client = Client(int(os.environ["PORT"]))
    admin.call("people/invite", name="\N{SATELLITE ANTENNA}" * 100, email=email, role="operator")
    for _ in range(300):
        with open(server_log) as log:
            mailed = re.search(rf'to "{re.escape(email)}".*\n.*mail: +\S+#(\w+)"\n', log.read())
        if mailed:
            client.call("reset/set_password", code=mailed[1], password=ADMIN["password"])
            client.call("account/sign_in", email=email, password=ADMIN["password"])
            return client
        time.sleep(0.02)
    raise SystemExit("no link was mailed")


def fill_log(client, server_log):
    net_id = client.call("nets/open", details={"name": "Long log", "frequency": ""})
    operators = [invited(client, f"k{station}@example.com", server_log) for station in range(STATIONS)]
    for station, operator in enumerate(operators):
        details = {"call_sign": f"K{station:011}", "location": ""}
        operator.call("stations/check_in", net_id=net_id, details=details)

    def use_every_line(station):
        for line in range(1, LINES_EACH + 1):
            status = 200 if line < LINES_EACH else 403
            operators[station].call("stations/set_on_air", status, net_id=net_id, id=station, is_on_air=line % 2 == 0)

    with ThreadPoolExecutor(20) as pool:
        list(pool.map(use_every_line, range(STATIONS)))
    return net_id


def check_log(client, net_id):
    lines = 1 + STATIONS * LINES_EACH
    assert len(client.call("logbook/list", net_id=net_id)) == lines
    assert len(client.call("logbook/spreadsheet", net_id=net_id).splitlines()) == 1 + lines


with tempfile.TemporaryDirectory() as folder:
    settings = {"DATA": f"{folder}/data", "ADMIN_EMAIL": ADMIN["email"], "ADMIN_PASSWORD": ADMIN["password"]}
    with open(f"{folder}/log", "w") as log:
        server = subprocess.Popen([os.environ["PROGRAM"]], env={**os.environ, **settings, "SMTP": "log"}, stderr=log)
    try:
        client = Client(int(os.environ["PORT"]))
        client.wait_for_server()
        client.call("account/sign_in", **ADMIN)
        full_net = fill_net(client)
        check_net(client, full_net)
        check_five_hops(client, full_net)
        check_replies(client)
        check_log(client, fill_log(client, f"{folder}/log"))
    finally:
        server.terminate()
        server.wait()

for export, seconds in client.slowest.items():
    print(f"{export}: {seconds:.3f} s")
    assert seconds < SLOWEST_SECONDS
