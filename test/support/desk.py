"""Starts the built server on an empty folder, and calls it as the page would."""
import contextlib
import json
import pathlib
import re
import socket
import subprocess
import tempfile
import time
import urllib.request

PASSWORD = "a-long-test-password"


class Client:
    def __init__(self, address):
        self.address = address
        self.opener = urllib.request.build_opener(
            urllib.request.ProxyHandler({}), urllib.request.HTTPCookieProcessor())

    def get(self, path):
        return self.opener.open(self.address + path, timeout=60).read().decode()

    def call(self, export, **arguments):
        request = urllib.request.Request(
            f"{self.address}/_calls/{export}",
            json.dumps(arguments).encode(),
            {"content-type": "application/json", "origin": self.address})
        return json.load(self.opener.open(request, timeout=60))

    def load_records(self, contents):
        body = (b'--part\r\ncontent-disposition: form-data; name="arguments"\r\n\r\n{"file": 1}\r\n'
                b'--part\r\ncontent-disposition: form-data; name="file"; filename="taps.csv"\r\n'
                b'content-type: text/csv\r\n\r\n' + contents + b'\r\n--part--\r\n')
        request = urllib.request.Request(
            f"{self.address}/_calls/records/load", body,
            {"content-type": "multipart/form-data; boundary=part", "origin": self.address})
        self.opener.open(request, timeout=60).read()


def wait_for(attempt):
    for _ in range(600):
        with contextlib.suppress(OSError):
            if (result := attempt()) is not None:
                return result
        time.sleep(0.1)
    raise TimeoutError("the server took over a minute")


def free_port():
    with socket.create_server(("127.0.0.1", 0)) as listener:
        return listener.getsockname()[1]


def join(rider, log):
    """With SMTP=log, the server prints the code that it would mail."""
    details = {"name": "Ana", "email": "ana@example.com", "password": PASSWORD}
    rider.call("account/join", **details, code=None)
    code = wait_for(lambda: re.search(r"mail: +(\w{4}-\w{4}-\w{4})", log.read_text()))[1]
    rider.call("account/join", **details, code=code)


def invite_clerk(supervisor, clerk, log):
    supervisor.call("people/invite", name="Cata", email="cata@example.com", role="clerk")
    code = wait_for(lambda: re.search(r"/reset#(\w+)", log.read_text()))[1]
    clerk.call("reset/set_password", code=code, password=PASSWORD)
    clerk.call("account/sign_in", email="cata@example.com", password=PASSWORD)


@contextlib.contextmanager
def running(program):
    """Gives a supervisor, a clerk and a rider, all signed in, and a way to restart the server."""
    port = free_port()
    supervisor, clerk, rider = (Client(f"http://127.0.0.1:{port}") for _ in range(3))
    with tempfile.TemporaryDirectory() as folder:
        log = pathlib.Path(folder, "log")
        settings = {"PORT": str(port), "DATA": f"{folder}/data", "SMTP": "log",
                    "ADMIN_EMAIL": "admin@example.com", "ADMIN_PASSWORD": PASSWORD}

        def start():
            return subprocess.Popen(
                [program], env=settings, stdout=log.open("a"), stderr=subprocess.STDOUT)

        def restart():
            nonlocal server
            server.kill()
            server.wait()
            server = start()
            wait_for(lambda: supervisor.get("/healthz"))

        server = start()
        try:
            wait_for(lambda: supervisor.get("/healthz"))
            supervisor.call("account/sign_in", email="admin@example.com", password=PASSWORD)
            join(rider, log)
            invite_clerk(supervisor, clerk, log)
            yield supervisor, clerk, rider, restart
        except Exception:
            print(log.read_text()[-3000:])
            raise
        finally:
            server.terminate()
            server.wait()
