"""What the scripts share: the built server, and the people who call it."""
import contextlib
import http.client
import json
import os
import re
import subprocess
import time
import uuid

PASSWORD = "a-long-test-password"


@contextlib.contextmanager
def serving():
    """Runs the built server, and gives its first registrar."""
    settings = {"ADMIN_EMAIL": "registrar@example.com", "ADMIN_PASSWORD": PASSWORD, "SMTP": "log"}
    with open("server.log", "w") as log:
        server = subprocess.Popen(os.environ["PROGRAM"], env=os.environ | settings, stdout=log, stderr=log)
        try:
            yield signed_in("registrar@example.com")
        finally:
            server.terminate()
            server.wait()


class Client:
    cookie = ""

    def call(self, route, **arguments):
        connection = http.client.HTTPConnection("127.0.0.1", int(os.environ["PORT"]), timeout=30)
        connection.request("POST", f"/_calls/{route}", json.dumps(arguments), {
            "content-type": "application/json",
            "cookie": self.cookie,
            "idempotency-key": str(uuid.uuid4()),
            "origin": os.environ["URL"],
        })
        reply = connection.getresponse()
        body = reply.read()
        connection.close()
        assert reply.status == 200, (route, reply.status, body)
        if cookies := reply.headers.get_all("set-cookie"):
            self.cookie = "; ".join(cookie.split(";")[0] for cookie in cookies)
        return json.loads(body)


def eventually(attempt):
    for _ in range(300):
        try:
            return attempt()
        except (ConnectionError, IndexError):
            time.sleep(0.1)
    return attempt()


def signed_in(email):
    client = Client()
    eventually(lambda: client.call("account/sign_in", email=email, password=PASSWORD))
    return client


def invite(registrar, name, role, department=None):
    appointment = {"role": role, "department_id": department}
    registrar.call("people/invite", name=name, email=f"{name}@example.com", appointment=appointment)


def mailed_codes():
    return re.findall(r"/reset#([\w.-]+)", open("server.log").read())


def invited(registrar, name, role, department=None):
    mailed = len(mailed_codes())
    invite(registrar, name, role, department)
    Client().call("reset/set_password", code=eventually(lambda: mailed_codes()[mailed]), password=PASSWORD)
    return signed_in(f"{name}@example.com")
