#!/usr/bin/env python3
"""Imports 50,000 rows into 100,000 contacts over a real socket, and then imports them again."""
import csv
import os
import subprocess
import threading

import demo_server

CONTACTS = int(os.environ.get("CONTACTS", 100_000))
BLOCKS = int(os.environ.get("BLOCKS", 10_000))  # of five rows each


def phone(i):
    return f"(415) {2_000_000 + i}"


def saved_contact(i):
    return {"id": str(i), "email": f"Old{i}@example.com", "phone": phone(i), "company": "Acme", "job_title": "CEO"}


server = demo_server.Server(int(os.environ["PORT"]), [saved_contact(i) for i in range(CONTACTS)])
threading.Thread(target=server.serve_forever, daemon=True).start()

poisoned = range(0, BLOCKS, 500)
with open("sheet.csv", "w", newline="") as file:
    sheet = csv.writer(file)
    sheet.writerow(["Email", "Phone", "Company", "Title"])
    for i in range(BLOCKS):
        sheet.writerow([f"new{i}@example.com", "", "Bolt", ""])
        sheet.writerow([f" NEW{i}@example.com", "", "", "CTO"])
        sheet.writerow(["", phone(i), "poison" if i in poisoned else "Core", ""])
        sheet.writerow([f"old{BLOCKS + i}@example.com", "", "", ""])
        sheet.writerow([f"old{i}@example.com", phone(BLOCKS + i), "Wrong", ""])


def expect_import(created, updated, unchanged):
    settings = {"CRM_URL": f"http://127.0.0.1:{server.server_port}", "CRM_TOKEN": "test-token"}
    command = [os.environ["PROGRAM"], "sheet.csv", "--rejects", "rejects.csv", "--country-code", "1"]
    run = subprocess.run(command, env={**os.environ, **settings}, capture_output=True, text=True)
    rejected = BLOCKS + len(poisoned)
    summary = f"{created} created, {updated} updated, {unchanged} unchanged, {BLOCKS} combined, {rejected} rejected\n"
    assert (run.returncode, run.stderr) == (1, ""), run
    assert run.stdout == f"{5 * BLOCKS} rows: {summary}", run

    with open("rejects.csv", newline="", encoding="utf-8-sig") as file:
        numbers = [int(row["import_row"]) for row in csv.DictReader(file)]
    assert numbers == sorted([5 * i + 6 for i in range(BLOCKS)] + [5 * i + 4 for i in poisoned])

    expected = [saved_contact(i) for i in range(CONTACTS)]
    for i in range(BLOCKS):
        if i not in poisoned:
            expected[i]["company"] = "Core"
        expected.append({"id": str(CONTACTS + i), "email": f"new{i}@example.com", "company": "Bolt", "job_title": "CTO"})
    assert server.contacts == expected


healthy = BLOCKS - len(poisoned)
expect_import(created=BLOCKS, updated=healthy, unchanged=BLOCKS)

# A culprit among 100 takes at most seven halvings, and one more try on its own.
assert server.batch_count <= -(-2 * BLOCKS // 100) + 15 * len(poisoned), server.batch_count

expect_import(created=0, updated=0, unchanged=2 * BLOCKS + healthy)
