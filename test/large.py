#!/usr/bin/env python3
"""Runs thirty sites through the built program. PAGES sets how many pages each has."""
import json, os, pathlib, subprocess

PAGES = int(os.environ.get("PAGES", 100))
fetch = pathlib.Path("fetch")
fetch.write_text("""#!/bin/sh
echo "$1" >> requests
[ -f offline ] && exit 6
case $1 in
  */gone) printf 'HTTP/1.1 404 Not Found\\n\\n' ;;
  *) printf 'HTTP/1.1 200 OK\\n\\n' ;;
esac
""")
fetch.chmod(0o755)

# Each page has its site's menu, a link that other clients have too, and one dead link.
with open("pages", "w") as pages:
    for client in range(30):
        for page in range(PAGES):
            hrefs = [f"/menu/{item}" for item in range(48)]
            hrefs += [f"//host{page}.example/{client % 3}", "//dead.example/gone"]
            html = "".join(f'<p>{"Some words. " * 30}<a href="{href}">a link</a>' for href in hrefs)
            address = f"https://site{client}.example/{page}"
            print(json.dumps({"client": f"c{client}", "page": address, "html": html}), file=pages)

command = [os.environ["PROGRAM"], "--fetch", "./fetch", "--folder", "work", "--gap", "1ms", "--retry", "1s"]
subprocess.run(command, stdin=open("pages"), check=True)
subprocess.run(command, stdin=subprocess.DEVNULL, check=True)  # This finds nothing due.

requests = pathlib.Path("requests").read_text().split()
assert len(requests) == 30 * 48 + 3 * PAGES + 3, len(requests)
for client in range(30):
    report = pathlib.Path(f"work/reports/c{client}.txt").read_text()
    assert "Broken (1)" in report
    assert report.count("    on ") == report.count(f"    on https://site{client}.example/") == PAGES

# Every link falls due while we're offline. Each is tried three times, and no report changes.
def reports():
    return {path.name: path.read_text() for path in pathlib.Path("work/reports").iterdir()}

before = reports()
pathlib.Path("offline").touch()
command += ["--recheck", "1ms", "--probe", "http://up.example/"]
log = subprocess.run(command, stdin=subprocess.DEVNULL, stderr=subprocess.PIPE, text=True, check=True).stderr
assert log.count("offline") == 3 * len(set(requests)), log.count("offline")
assert reports() == before

# We're back, and the dead link works. Every client asks for everything, and sends each page again
# with a new anchor.
pathlib.Path("offline").unlink()
fetch.write_text(fetch.read_text().replace("404 Not Found", "200 OK"))
lines = [json.dumps({"client": f"c{client}", "recheck": "all"}) for client in range(30)]
lines += [json.dumps({**page, "html": page["html"] + "<p id=new>"}) for page in map(json.loads, open("pages"))]
command = command[: command.index("--recheck")]
output = subprocess.run(command, input="\n".join(lines), stdout=subprocess.PIPE, text=True, check=True).stdout
counts = f'"working":{48 + PAGES + 1},"failing":0,"unknown":0'
assert sorted(output.splitlines()) == sorted(f'{{"client":"c{client}","recheck":"all",{counts}}}' for client in range(30))
assert all("Nothing to fix" in report for report in reports().values())

# Publishing a page gets just the links to it checked.
pathlib.Path("requests").unlink()
menus = [f"https://site{client}.example/menu/0" for client in range(30)]
lines = [json.dumps({"client": f"c{client}", "page": menus[client], "html": ""}) for client in range(30)]
subprocess.run(command, input="\n".join(lines), text=True, check=True)
assert sorted(pathlib.Path("requests").read_text().split()) == sorted(menus)

# Every client dismisses all of its links, and only c0 restores one. Though they're all due, changed
# or rechecked, just that one is fetched.
pathlib.Path("requests").unlink()
dead = "https://dead.example/gone"
lines = []
for client in range(30):
    addresses = [f"https://site{client}.example/menu/{item}" for item in range(48)]
    addresses += [f"https://host{page}.example/{client % 3}" for page in range(PAGES)] + [dead]
    lines += [json.dumps({"client": f"c{client}", "dismiss": address}) for address in addresses]
subprocess.run(command, input="\n".join(lines), text=True, check=True)

lines = [json.dumps({"client": "c0", "restore": dead})]
lines += [json.dumps({"client": f"c{client}", "page": menus[client], "deleted": True}) for client in range(30)]
lines += [json.dumps({"client": f"c{client}", "recheck": "all"}) for client in range(1, 30)]
command += ["--recheck", "1ms"]
output = subprocess.run(command, input="\n".join(lines), stdout=subprocess.PIPE, text=True, check=True).stdout
assert output.count('"working":0,"failing":0,"unknown":0') == 29
assert set(pathlib.Path("requests").read_text().split()) == {dead}
