#!/usr/bin/env python3
"""Runs the built program with fetch-with-curl, against a real server on the loopback address."""
import http.server, json, os, pathlib, shutil, signal, subprocess, sys, threading, time

if not shutil.which("curl"):
    pathlib.Path(os.environ["SKIP_FILE"]).write_text("curl isn't installed")
    sys.exit()

GAP = 0.1
FETCH = pathlib.Path(__file__).resolve().parent.parent / "fetch-with-curl"
REDIRECTS = {"/old": (301, "/faq"), "/ping": (302, "/pong"), "/pong": (302, "/ping")}
arrivals = []
hung_up = threading.Event()


class Handler(http.server.BaseHTTPRequestHandler):
    def do_GET(self):
        arrivals.append((time.monotonic(), self.path))
        if self.path == "/hang":
            self.rfile.read(1)  # This returns when curl is gone.
            hung_up.set()
            return
        status, location = REDIRECTS.get(self.path, (404 if self.path == "/gone" else 200, ""))
        self.send_response(status)
        self.send_header("Location", location)
        self.send_header("Content-Type", "text/html")
        self.end_headers()
        try:
            self.wfile.write(b"<h2 id=fees>Fees</h2>")
            while self.path == "/endless":
                self.wfile.write(b" " * 65536)
        except OSError:
            pass

    def log_message(self, *_):
        pass


def wait_for(test):
    deadline = time.monotonic() + 30
    while not test():
        assert time.monotonic() < deadline, "waited too long"
        time.sleep(0.05)


def publish(hrefs):
    html = "".join(f'<a href="{href}">' for href in hrefs)
    print(json.dumps({"client": "ann", "page": f"{site}/", "html": html}), file=worker.stdin, flush=True)


server = http.server.ThreadingHTTPServer(("127.0.0.1", 0), Handler)
threading.Thread(target=server.serve_forever, daemon=True).start()
site = f"http://127.0.0.1:{server.server_port}"
report = pathlib.Path("work/reports/ann.txt")
expected = f"""Link report for ann

Broken (3)
  {site}/faq#tax
    the page has no anchor #tax
    on {site}/
  {site}/gone
    HTTP 404
    on {site}/
  {site}/ping
    redirects in a loop
    on {site}/

Moved permanently (1)
  {site}/old#fees
    now at {site}/faq#fees
    on {site}/
"""

worker = subprocess.Popen(
    [os.environ["PROGRAM"], "--fetch", FETCH, "--folder", "work", "--gap", f"{GAP}s", "--retry", "300ms"],
    stdin=subprocess.PIPE, text=True, env={**os.environ, "no_proxy": "*"},
)
try:
    publish(["old#fees", "faq#tax", "gone", "ping", "endless", "odd?[1-9]", "5% {a}?{b}|%"])
    wait_for(lambda: report.exists() and report.read_text() == expected)

    # A signal ends the request that's under way, and the last edit is on the report.
    publish(["hang"])
    wait_for(lambda: arrivals[-1][1] == "/hang")
    worker.terminate()
    assert worker.wait(30) == -signal.SIGTERM
    assert hung_up.wait(30)
    assert "Nothing to fix" in report.read_text()
finally:
    worker.kill()

paths = [path for _, path in arrivals]
assert (paths.count("/gone"), paths.count("/endless"), paths.count("/odd?[1-9]")) == (3, 1, 1), paths
assert paths.count("/5%%20%7Ba%7D?{b}|%") == 1, paths
assert all(after[0] - before[0] >= GAP for before, after in zip(arrivals, arrivals[1:])), arrivals
