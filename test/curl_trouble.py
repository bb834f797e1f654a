#!/usr/bin/env python3
"""Checks that fetch-with-curl blames a link for the link's trouble, and never for its own."""
import gzip, http.server, json, os, pathlib, shutil, socket, ssl, subprocess, sys, tempfile, threading, zlib

if not (shutil.which("curl") and shutil.which("openssl")):
    pathlib.Path(os.environ["SKIP_FILE"]).write_text("curl or openssl isn't installed")
    sys.exit()

FETCH = pathlib.Path(__file__).resolve().parent.parent / "fetch-with-curl"


class Site(http.server.BaseHTTPRequestHandler):
    def do_GET(self):
        if self.path != "/hang-up":
            self.send_response(200)
            self.send_header("Content-Length", "0")
            self.end_headers()

    def log_message(self, *_):
        pass


def proxy_that_answers(answer):
    """The answer is a status, or the bytes to send before hanging up."""

    class Proxy(Site):
        def do_CONNECT(self):
            if isinstance(answer, bytes):
                self.wfile.write(answer)
            else:
                self.send_error(answer)

        do_GET = do_CONNECT

    return serve(Proxy)


def site_that_sends(response):
    class Raw(Site):
        def do_GET(self):
            self.wfile.write(response)

    return serve(Raw)


def serve(handler, tls=None):
    server = http.server.ThreadingHTTPServer(("127.0.0.1", 0), handler)
    if tls:
        server.socket = tls.wrap_socket(server.socket, server_side=True)
    threading.Thread(target=server.serve_forever, daemon=True).start()
    return f"{'https' if tls else 'http'}://127.0.0.1:{server.server_port}"


def path_with_curl(script):
    curl = pathlib.Path(tempfile.mkdtemp(dir="."), "curl").resolve()
    curl.write_text(f"#!/bin/sh\n{script}\n")
    curl.chmod(0o755)
    return f"{curl.parent}:{os.environ['PATH']}"


def verdict(link, **variables):
    """Returns "works", "inconclusive", or the reason that the report gives for a broken link."""
    folder = tempfile.mkdtemp(dir=".")
    options = ["--folder", folder, "--gap", "0s", "--retry", "1ms", "--failures", "1"]
    run = subprocess.run(
        [os.environ["PROGRAM"], "--fetch", FETCH, *options],
        input=json.dumps({"client": "ann", "page": link, "html": f"<a href='{link}'>"}),
        env={"PATH": os.environ["PATH"], **variables}, capture_output=True, text=True, check=True,
    )
    report = pathlib.Path(folder, "reports/ann.txt").read_text()
    if "Broken" in report:
        return report.splitlines()[4].strip()
    return "inconclusive" if "couldn't check" in run.stderr else "works"


def expect(expected, link, **variables):
    found = verdict(link, **variables)
    assert found == expected, (found, link, variables)


subprocess.run(
    "openssl req -x509 -newkey rsa:2048 -nodes -keyout key.pem -out site.pem -days 2"
    " -subj /CN=site -addext subjectAltName=IP:127.0.0.1".split(),
    capture_output=True, check=True,
)
tls = ssl.SSLContext(ssl.PROTOCOL_TLS_SERVER)
tls.load_cert_chain("site.pem", "key.pem")
plain, secure = serve(Site), serve(Site, tls)
unheard = socket.socket()  # It holds a port, and doesn't listen.
unheard.bind(("127.0.0.1", 0))
closed = f"http://127.0.0.1:{unheard.getsockname()[1]}"
without_dns = path_with_curl(f'case "$*" in *.invalid/) exit 6 ;; esac; exec {shutil.which("curl")} "$@"')

expect("works", plain)
expect("works", secure, CURL_CA_BUNDLE="site.pem")

# Our own trouble
expect("inconclusive", secure, CURL_CA_BUNDLE="missing.pem")
expect("inconclusive", plain, http_proxy=closed)
expect("inconclusive", secure, HTTPS_PROXY=closed)
expect("inconclusive", plain, http_proxy=proxy_that_answers(407))
for status in [400, 401, 402, 403, 405, 407, 408, 429, 451]:
    expect("inconclusive", secure, https_proxy=proxy_that_answers(status))
for junk in [b"", b"SSH-2.0-server\r\n"]:
    for link in [plain, secure]:
        expect("inconclusive", link, all_proxy=proxy_that_answers(junk))
for script in ["kill -KILL $$", "exit 2", "exit 5", "exit 23", "exit 27", "exit 120"]:
    expect("inconclusive", plain, PATH=path_with_curl(script))

# The link's
expect("couldn't be fetched (error 6)", plain, PATH=path_with_curl("exit 6"))
expect("couldn't be fetched (error 7)", closed)
expect("couldn't be fetched (error 7)", closed, http_proxy=proxy_that_answers(502), no_proxy="127.0.0.1")
expect("couldn't be fetched (error 35)", plain.replace("http", "https"))
expect("couldn't be fetched (error 52)", f"{plain}/hang-up")
expect("couldn't be fetched (error 60)", secure)
expect("couldn't be fetched (error 7)", closed, http_proxy=closed, no_proxy="*", PATH=without_dns)
for status in [404, 500, 502, 503, 504]:  # These are how proxies say that there's no such host.
    assert verdict(secure, https_proxy=proxy_that_answers(status)).startswith("couldn't be fetched")

# Bytes after a gzipped page are the server's doing, and visitors never notice them.
PAGE, FOOTER = b"<p>Text" * 5000 + b"<h2 id=fees>", b"\n<!-- served from cache -->"
for status, expected in [(404, "HTTP 404"), (200, "works")]:
    head = b"HTTP/1.1 %d X\r\nContent-Encoding: gzip\r\n\r\n" % status
    expect(expected, site_that_sends(head + gzip.compress(PAGE) + FOOTER))


def framed(status, encoding, framing, body):
    header = {
        "length": f"Content-Length: {len(body)}\r\n",
        "chunks": "Transfer-Encoding: chunked\r\n",
        "hang-up": "",
    }[framing]
    if framing == "chunks":
        pieces = [body[at : at + 50] for at in range(0, len(body), 50)] + [b""]
        body = b"".join(b"%x\r\n%s\r\n" % (len(piece), piece) for piece in pieces)
    head = f"HTTP/1.1 {status} X\r\nContent-Type: text/html\r\nContent-Encoding: {encoding}\r\n{header}\r\n"
    return head.encode() + body


# Whatever a server does to its body, the status decides. If all of the page came, so do its anchors.
for encoding, body in [("identity", PAGE), ("gzip", gzip.compress(PAGE)), ("deflate", zlib.compress(PAGE))]:
    for framing in ["length", "chunks", "hang-up"]:
        whole = [framed(200, encoding, framing, body + extra) for extra in [b"", b"\n", FOOTER, body]]
        damaged = [framed(200, encoding, framing, other) for other in [body[:30], FOOTER + body]]
        for response in whole + damaged + [whole[0][:-20]]:
            expect("works", site_that_sends(response))
            expect("HTTP 404", site_that_sends(response.replace(b"200", b"404", 1)))
        for site in map(site_that_sends, whole):
            expect("works", f"{site}/#fees")
            expect("the page has no anchor #tax", f"{site}/#tax")

        # Curl has the same exit code for a footer and for our own failure to take its output, which
        # here comes at once, or partway through the page.
        for blocks in [0, 8]:
            cramped = path_with_curl(
                f'trap "" XFSZ; (ulimit -f {blocks}; exec {shutil.which("curl")} "$@" > output)\n'
                "code=$?; cat output; exit $code"
            )
            expect("inconclusive", f"{site_that_sends(whole[2])}/#fees", PATH=cramped)
