#!/usr/bin/env python3
"""Runs thirty sites through the built program. PAGES sets how many pages each has.

Each scenario goes on from the folder that the one before it left.
"""
import json, os, pathlib, subprocess

PAGES = int(os.environ.get("PAGES", 100))
CLIENTS = range(30)
MENU_ITEMS = 48
DEAD = "https://dead.example/gone"
ALL_DUE = ["--recheck", "1ms"]

# The fetch command logs each request, and answers according to which of these files exist.
REQUESTS, OFFLINE, MENDED = map(pathlib.Path, ["requests", "offline", "mended"])
FETCH = f"""#!/bin/sh
echo "$1" >> {REQUESTS}
[ -f {OFFLINE} ] && exit 6
if [ "$1" = {DEAD} ] && [ ! -f {MENDED} ]; then
  printf 'HTTP/1.1 404 Not Found\\n\\n'
else
  printf 'HTTP/1.1 200 OK\\n\\n'
fi
"""
LINK_COUNT = len(CLIENTS) * MENU_ITEMS + 3 * PAGES + 1


def line(client, **fields):
    return json.dumps({"client": f"c{client}", **fields})


def menu_page(client):
    return f"https://site{client}.example/menu/0"


def pages(ending=""):
    """Each page has its site's menu, a link that other clients have too, and the dead link."""
    for client in CLIENTS:
        for page in range(PAGES):
            hrefs = [f"/menu/{item}" for item in range(MENU_ITEMS)]
            hrefs += [f"//host{page}.example/{client % 3}", DEAD.removeprefix("https:")]
            html = "".join(f'<p>{"Some words. " * 30}<a href="{href}">a link</a>' for href in hrefs)
            yield line(client, page=f"https://site{client}.example/{page}", html=html + ending)


def run(lines=(), options=()):
    """Runs the worker until it exits, and returns its output and its log."""
    with open("lines", "w") as file:
        file.writelines(f"{text}\n" for text in lines)
    command = [os.environ["PROGRAM"], "--fetch", "./fetch", "--folder", "work", "--gap", "1ms", "--retry", "1s"]
    with open("lines") as file:
        result = subprocess.run([*command, *options], stdin=file, capture_output=True, text=True)
    assert result.returncode == 0, result.stderr
    return result


def requests():
    return REQUESTS.read_text().split()


def reports():
    return {path.name: path.read_text() for path in pathlib.Path("work/reports").iterdir()}


def each_link_is_checked_once_for_all_clients():
    run(pages())
    run()  # This finds nothing due.
    assert len(requests()) == LINK_COUNT + 2, len(requests())  # The dead link gets two retries.
    written = reports()
    for client in CLIENTS:
        report = written[f"c{client}.txt"]
        assert "Broken (1)" in report
        assert report.count("    on ") == report.count(f"    on https://site{client}.example/") == PAGES


def being_offline_changes_no_report():
    before = reports()
    OFFLINE.touch()
    log = run(options=[*ALL_DUE, "--probe", "http://up.example/"]).stderr
    OFFLINE.unlink()
    assert log.count("offline") == 3 * LINK_COUNT, log.count("offline")
    assert reports() == before


def every_recheck_is_answered_while_every_page_changes():
    MENDED.touch()
    rechecks = [line(client, recheck="all") for client in CLIENTS]
    answers = run([*rechecks, *pages("<p id=new>")]).stdout.splitlines()
    counts = f'"working":{MENU_ITEMS + PAGES + 1},"failing":0,"unknown":0'
    assert sorted(answers) == sorted(f'{{"client":"c{client}","recheck":"all",{counts}}}' for client in CLIENTS)
    assert all("Nothing to fix" in report for report in reports().values())


def a_new_page_gets_just_the_links_to_it_checked():
    run(line(client, page=menu_page(client), html="") for client in CLIENTS)
    assert sorted(requests()) == sorted(map(menu_page, CLIENTS))


def of_all_the_dismissed_links_only_a_restored_one_is_fetched():
    dismissals = []
    for client in CLIENTS:
        addresses = [f"https://site{client}.example/menu/{item}" for item in range(MENU_ITEMS)]
        addresses += [f"https://host{page}.example/{client % 3}" for page in range(PAGES)] + [DEAD]
        dismissals += [line(client, dismiss=address) for address in addresses]
    run(dismissals)

    # The others are all due, changed or rechecked.
    lines = [line(0, restore=DEAD)]
    lines += [line(client, page=menu_page(client), deleted=True) for client in CLIENTS]
    lines += [line(client, recheck="all") for client in CLIENTS[1:]]
    answers = run(lines, ALL_DUE).stdout
    assert answers.count('"working":0,"failing":0,"unknown":0') == len(CLIENTS) - 1
    assert set(requests()) == {DEAD}


pathlib.Path("fetch").write_text(FETCH)
pathlib.Path("fetch").chmod(0o755)
for scenario in [
    each_link_is_checked_once_for_all_clients,
    being_offline_changes_no_report,
    every_recheck_is_answered_while_every_page_changes,
    a_new_page_gets_just_the_links_to_it_checked,
    of_all_the_dismissed_links_only_a_restored_one_is_fetched,
]:
    REQUESTS.write_text("")
    scenario()
