"""An in-memory customer database with the API in README.md: python3 test/demo_server.py PORT

It takes any token. It rejects a write whose company is "invalid", and refuses a whole batch,
without saying why, if a company in it is "poison".
"""
import http.server
import json
import sys
import urllib.parse


class Server(http.server.ThreadingHTTPServer):
    def __init__(self, port, contacts):
        super().__init__(("127.0.0.1", port), Handler)
        self.contacts = contacts  # A contact's id is its position.
        self.applied_keys = set()
        self.batch_count = 0

    def apply(self, write):
        if write["fields"].get("company") == "invalid":
            return {"key": write["key"], "status": "rejected", "error": "no such company"}
        if write["key"] not in self.applied_keys:
            self.applied_keys.add(write["key"])
            if "id" in write:
                self.contacts[int(write["id"])].update(write["fields"])
            else:
                self.contacts.append({"id": str(len(self.contacts)), **write["fields"]})
        return {"key": write["key"], "status": "saved"}


class Handler(http.server.BaseHTTPRequestHandler):
    def do_GET(self):
        query = dict(urllib.parse.parse_qsl(urllib.parse.urlsplit(self.path).query))
        start = int(query.get("cursor", 0))
        end = start + int(query["limit"])
        contacts = self.server.contacts
        self.reply(200, {"contacts": contacts[start:end], "next": str(end) if end < len(contacts) else None})

    def do_POST(self):
        writes = json.loads(self.rfile.read(int(self.headers["Content-Length"])))["writes"]
        self.server.batch_count += 1
        if any(write["fields"].get("company") == "poison" for write in writes):
            self.reply(400, {})
        else:
            self.reply(200, {"results": [self.server.apply(write) for write in writes]})

    def reply(self, status, value):
        body = json.dumps(value).encode()
        self.send_response(status)
        self.send_header("Content-Length", str(len(body)))
        self.end_headers()
        self.wfile.write(body)

    def log_message(self, *_):
        pass


if __name__ == "__main__":
    Server(int(sys.argv[1]), [
        {"id": "0", "first_name": "Ann", "email": "ann@example.com", "company": "Acme"},
        {"id": "1", "first_name": "Bob", "phone": "(415) 555-0102"},
    ]).serve_forever()
