#!/usr/bin/env python3
"""Mails through a real TLS relay that repeats the login as it fails at each step of SMTP."""
import base64
import datetime
import json
import os
import socketserver
import ssl
import subprocess
import threading
import time
import urllib.request

TOKEN = "a token for this script only"
USER, PASSWORD = "relay-user", "relay-password"
ENCODED = base64.b64encode(f"\0{USER}\0{PASSWORD}".encode()).decode()
RELAY_PORT = int(os.environ["PORT"]) + 1
SOON = datetime.datetime.now(datetime.timezone.utc).date() + datetime.timedelta(days=7)
FAILURES = [("greeting", 421), ("EHLO", 421), ("STARTTLS", 454), ("AUTH", 454), ("AUTH", 535),
            ("MAIL", 451), ("MAIL", 553), ("RCPT", 451), ("RCPT", 554), ("DATA", 451), ("end", 452),
            ("MAIL", 550), ("RCPT", "550 5.7.1"), ("RCPT", "550 5.4.1"), ("end", 550)]
REFUSALS = [("RCPT", 550), ("RCPT", 553), ("RCPT", "550 5.1.1"), ("RCPT", "554 5.2.2"),
            ("MAIL", 552), ("DATA", "554 5.3.4"), ("end", "550 5.6.0")]

subprocess.run(
    "openssl req -x509 -newkey rsa:2048 -nodes -keyout key.pem -out cert.pem -subj /CN=relay"
    " -addext subjectAltName=IP:127.0.0.1 -addext basicConstraints=critical,CA:FALSE".split(),
    check=True, capture_output=True)
TLS = ssl.SSLContext(ssl.PROTOCOL_TLS_SERVER)
TLS.load_cert_chain("cert.pem", "key.pem")


class Relay(socketserver.StreamRequestHandler):
    failure = (None, None)

    def answer(self, step, reply):
        failing_step, code = self.failure
        if step == failing_step:
            reply = f"{code} {USER} {PASSWORD} {ENCODED} {'é' * 200}"
        self.connection.sendall(f"{reply}\r\n".encode())
        return step != failing_step

    def handle(self):
        self.answer("greeting", "220 relay")
        while line := self.rfile.readline().decode():
            command = line.split()[0]
            if command == "EHLO":
                self.answer(command, "250-relay\r\n250-STARTTLS\r\n250 AUTH PLAIN")
            elif command == "STARTTLS":
                if self.answer(command, "220 go on"):
                    self.connection = TLS.wrap_socket(self.connection, server_side=True)
                    self.rfile = self.connection.makefile("rb")
            elif command == "AUTH":
                self.answer(command, "235 welcome" if ENCODED in line else "535 wrong")
            elif command == "DATA":
                if self.answer(command, "354 go on"):
                    while self.rfile.readline() not in (b".\r\n", b""):
                        pass
                    self.answer("end", "250 queued")
            elif command == "QUIT":
                return
            else:
                self.answer(command, "250 ok")


def call(path, body=None):
    request = urllib.request.Request(
        os.environ["URL"].rstrip("/") + path,
        data=None if body is None else json.dumps(body).encode(),
        headers={"authorization": f"Bearer {TOKEN}", "content-type": "application/json"})
    return json.load(urllib.request.urlopen(request, timeout=60))


def wait_for(what, find):
    deadline = time.monotonic() + 120
    while not (found := find()):
        assert time.monotonic() < deadline, f"gave up waiting for {what}"
        time.sleep(0.1)
    return found


def is_up():
    try:
        return urllib.request.urlopen(os.environ["URL"].rstrip("/") + "/healthz", timeout=5)
    except OSError:
        return None


# Returns a collection as it's shown after one try. A new server has no pause left from the last.
def try_to_mail():
    settings = {"API_TOKEN": TOKEN, "CREDITOR_NAME": "Acme Water",
                "MAIL_FROM": "billing@acme.example", "SMTP": f"127.0.0.1:{RELAY_PORT}",
                "SMTP_LOGIN": f"{USER}:{PASSWORD}@127.0.0.1",
                "SSL_CERT_FILE": os.path.abspath("cert.pem")}
    server = subprocess.Popen([os.environ["PROGRAM"]], env={**os.environ, **settings})
    try:
        wait_for("the server", is_up)
        mandate = call("/mandates", {"payer_name": "Ann", "email": "ann@example.com",
                                     "currency": "EUR", "notice_days": 10, "tolerance_percent": 0})
        added = call(f"/mandates/{mandate['id']}/collections",
                     {"amount_cents": 100, "requested_date": str(SOON)})
        path = f"/collections/{added['id']}"
        wait_for("a try", lambda: call(path)["mail_error"] or call(path)["status"] != "awaiting_notice")
        shown = call(path)
        call(f"{path}/cancel", {})
        return shown
    finally:
        server.terminate()
        server.wait()


socketserver.ThreadingTCPServer.daemon_threads = True
with socketserver.ThreadingTCPServer(("127.0.0.1", RELAY_PORT), Relay) as relay:
    threading.Thread(target=relay.serve_forever, daemon=True).start()
    assert try_to_mail()["status"] == "noticed"
    for step, code in FAILURES + REFUSALS:
        Relay.failure = (step, code)
        shown = try_to_mail()
        reason = shown["mail_error"]
        status = "held" if (step, code) in REFUSALS else "awaiting_notice"
        assert shown["status"] == status and shown["mail_failing_since"], (step, code, shown)
        assert str(code) in reason and len(reason) <= 200, (step, reason)
        assert not any(secret in reason for secret in (USER, PASSWORD, ENCODED)), (step, reason)
    relay.shutdown()
