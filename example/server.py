# A stand-in for the reference index server, with a few approximate indices.
# `python3 example/server.py PORT` serves them on the loopback address for five minutes.
import http.server
import json
import sys
import threading
import time
import urllib.parse

LIBRARY = {
    "DB-5": [("p-Cymene", 1025), ("Limonene", 1030), ("1,8-Cineole", 1032), ("Linalool", 1099)],
    "WAX": [
        ("alpha-Pinene", 1025),
        ("Camphene", 1069),
        ("beta-Pinene", 1110),
        ("Limonene", 1198),
        ("1,8-Cineole", 1211),
        ("p-Cymene", 1270),
    ],
}


def start(port, library):
    """Serves `library` in the background. Returns a list that grows by each request's query."""
    queries = []

    class Handler(http.server.BaseHTTPRequestHandler):
        def do_GET(self):
            query = dict(urllib.parse.parse_qsl(urllib.parse.urlsplit(self.path).query))
            queries.append(query)
            if query.get("phase") not in library:
                return self.send_error(404)

            low, high = int(query["min"]), int(query["max"])
            compounds = [
                {"name": name, "index": index}
                for name, index in library[query["phase"]]
                if low <= index <= high
            ]
            body = json.dumps({"phase": query["phase"], "compounds": compounds}).encode()
            self.send_response(200)
            self.send_header("Content-Length", str(len(body)))
            self.end_headers()
            self.wfile.write(body)

        def log_message(self, *_):
            pass

    server = http.server.ThreadingHTTPServer(("127.0.0.1", port), Handler)
    threading.Thread(target=server.serve_forever, daemon=True).start()
    return queries


if __name__ == "__main__":
    start(int(sys.argv[1]), LIBRARY)
    time.sleep(300)
