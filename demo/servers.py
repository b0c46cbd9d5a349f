"""Runs the program against a made-up load board and routing server, on this machine.

    python3 demo/servers.py PROGRAM TRUCKS LOADS [OPTION...]

TRUCKS and LOADS say how many to scatter over the Midwest.
"""
import contextlib
import csv
import datetime
import http.server
import json
import math
import os
import random
import subprocess
import sys
import tempfile
import threading
import urllib.parse

PAGE_SIZE = 100
TRAILERS = ["van", "van", "van", "reefer", "flatbed"]


def make_market(truck_count, load_count, seed=1):
    rng = random.Random(seed)
    hour = datetime.datetime.now(datetime.timezone.utc).replace(minute=0, second=0, microsecond=0)

    def after(hours):
        return (hour + datetime.timedelta(hours=hours)).isoformat()

    def somewhere(id):
        lat, lon = round(rng.uniform(37, 44), 4), round(rng.uniform(-95, -83), 4)
        return {"id": id, "lat": lat, "lon": lon, "trailer": rng.choice(TRAILERS)}

    trucks, loads = [], []
    for n in range(1, truck_count + 1):
        limit = rng.choice([40_000, 45_000])
        trucks.append({**somewhere(f"T{n}"), "max_weight_lb": limit, "free_at": after(rng.randint(2, 6))})
    for n in range(1, load_count + 1):
        opens = rng.randint(2, 16)
        window = {"opens_at": after(opens), "closes_at": after(opens + rng.randint(2, 8))}
        loads.append({**somewhere(f"L{n}"), "weight_lb": rng.randrange(5_000, 46_000, 500), **window})
    return trucks, loads


def route(start, end):
    """A road is 10% to 50% longer than the great circle, and one in fifty doesn't exist."""
    rng = random.Random(f"{start}{end}")
    if rng.random() < 0.02:
        return {"status": "no_route"}
    lat1, lon1, lat2, lon2 = map(math.radians, (*start, *end))
    h = math.sin((lat2 - lat1) / 2) ** 2 + math.cos(lat1) * math.cos(lat2) * math.sin((lon2 - lon1) / 2) ** 2
    meters = round(2 * 6_371_000 * math.asin(math.sqrt(h)) * rng.uniform(1.1, 1.5))
    return {"status": "ok", "meters": meters, "seconds": meters // 24}


def run(program, trucks, loads, options=(), stdout=subprocess.PIPE, route=route):
    """Returns the finished process, and each leg that it asked about."""
    asked = []

    class Servers(http.server.BaseHTTPRequestHandler):
        protocol_version = "HTTP/1.1"
        disable_nagle_algorithm = True

        def handle(self):
            with contextlib.suppress(ConnectionError):  # The program may be killed.
                super().handle()

        def do_GET(self):
            path, _, query = self.path.partition("?")
            query = dict(urllib.parse.parse_qsl(query))
            if path == "/loads":
                end = int(query.get("cursor", 0)) + PAGE_SIZE
                reply = {"loads": loads[end - PAGE_SIZE : end], "next": str(end) if end < len(loads) else None}
            else:
                leg = tuple(tuple(map(float, query[name].split(","))) for name in ("from", "to"))
                asked.append(leg)
                reply = route(*leg)
            body = json.dumps(reply).encode()
            self.send_response(200)
            self.send_header("Content-Length", str(len(body)))
            self.end_headers()
            self.wfile.write(body)

        def log_message(self, *_):
            pass

    with http.server.ThreadingHTTPServer(("127.0.0.1", 0), Servers) as server, tempfile.TemporaryDirectory() as folder:
        threading.Thread(target=server.serve_forever, daemon=True).start()
        path = os.path.join(folder, "trucks.csv")
        with open(path, "w", newline="") as file:
            writer = csv.DictWriter(file, ["id", "lat", "lon", "trailer", "max_weight_lb", "free_at", "booked_load"])
            writer.writeheader()
            writer.writerows(trucks)

        url = f"http://127.0.0.1:{server.server_port}"
        settings = {"BOARD_URL": url, "ROUTER_URL": url}
        process = subprocess.run([program, path, *options], env=settings, stdout=stdout, text=True)
        server.shutdown()
    return process, asked


if __name__ == "__main__":
    if len(sys.argv) < 4:
        sys.exit(__doc__)
    process, _ = run(sys.argv[1], *make_market(int(sys.argv[2]), int(sys.argv[3])), sys.argv[4:])
    print(process.stdout, end="")
    sys.exit(process.returncode)
