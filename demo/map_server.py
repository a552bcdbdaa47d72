"""A map server in memory, for trying the uploader: python3 demo/map_server.py PORT

It starts with one water point, whose id is 1, takes any token, and stops after ten minutes.
"""
import json
import sys
import threading
import time
from collections import ChainMap
from http.server import BaseHTTPRequestHandler, ThreadingHTTPServer
from urllib.parse import parse_qs, urlsplit

WATER_POINT = {
    "shape": {"point": {"lat": -1.3133, "lon": 36.7876}},
    "tags": {"amenity": "drinking_water", "name": "Tap", "fee": "yes"},
}


class Refusal(Exception):
    """Holds a status and a message."""


def points_of(feature):
    return feature["shape"].get("path", [])


class Map:
    def __init__(self):
        # A deleted feature is None. `uses` counts how often paths run through each point.
        self.stored = {1: {"id": 1, "version": 1, "feature": WATER_POINT}}
        self.uses = {}
        self.answers = {}
        self.lock = threading.Lock()

    def look_up(self, ids):
        with self.lock:
            return [self.stored[id] for id in ids if self.stored.get(id)]

    def upload(self, key, operations):
        with self.lock:
            if key not in self.answers:
                try:
                    self.answers[key] = 200, {"new_ids": self.apply(operations)}
                except Refusal as refusal:
                    self.answers[key] = refusal.args[0], {"error": refusal.args[1]}
            return self.answers[key]

    def apply(self, operations):
        # Changes go into the top layers, and are kept only if every operation is accepted.
        stored, uses, new_ids = ChainMap({}, self.stored), ChainMap({}, self.uses), []

        def real(id):
            return new_ids[-id - 1] if id < 0 else id

        for operation in operations:
            if operation["op"] == "create":
                new_ids.append(len(self.stored) + len(new_ids) + 1)
            id, version = real(operation["id"]), operation.get("version", 0)
            if operation["op"] != "create":
                if not stored.get(id) or stored[id]["version"] != version:
                    raise Refusal(412, f"feature {id} has changed")
                for point in points_of(stored[id]["feature"]):
                    uses[point] -= 1

            if operation["op"] == "delete":
                if uses.get(id):
                    raise Refusal(422, f"a path still runs through point {id}")
                stored[id] = None
                continue

            feature = operation["feature"]
            if points_of(feature):
                feature["shape"]["path"] = [real(point) for point in points_of(feature)]
            for point in points_of(feature):
                if not stored.get(point):
                    raise Refusal(412, f"point {point} is gone")
                uses[point] = uses.get(point, 0) + 1
            stored[id] = {"id": id, "version": version + 1, "feature": feature}

        self.stored.update(stored.maps[0])
        self.uses.update(uses.maps[0])
        return new_ids


class Handler(BaseHTTPRequestHandler):
    protocol_version = "HTTP/1.1"
    disable_nagle_algorithm = True

    def do_GET(self):
        ids = parse_qs(urlsplit(self.path).query)["ids"][0].split(",")
        self.reply(200, {"features": self.server.map.look_up(map(int, ids))})

    def do_POST(self):
        bundle = json.loads(self.rfile.read(int(self.headers["content-length"])))
        self.reply(*self.server.map.upload(self.headers["idempotency-key"], bundle["operations"]))

    def reply(self, status, value):
        body = json.dumps(value).encode()
        self.send_response(status)
        self.send_header("content-type", "application/json")
        self.send_header("content-length", str(len(body)))
        self.end_headers()
        self.wfile.write(body)

    def log_message(self, *_):
        pass


def start(port):
    """Serves a new map until the process ends, and returns the server."""
    server = ThreadingHTTPServer(("127.0.0.1", port), Handler)
    server.map = Map()
    threading.Thread(target=server.serve_forever, daemon=True).start()
    return server


if __name__ == "__main__":
    start(int(sys.argv[1]))
    time.sleep(600)
