"""What the scripts in this folder share: the broker's files, running it, and talking to it.

`stet test --scripts` sets PROGRAM and PORT. This file has no #! line, so it isn't run as a script.
"""
import asyncio, contextlib, json, os, resource, socket, subprocess

HOST, PORT = "127.0.0.1", int(os.environ["PORT"])
FILE_FLAGS = ["--city=city.json", "--couriers=couriers.txt", "--restaurants=restaurants.txt"]

ONE_PLACE = {"places": ["square"], "seconds": [[0]]}
IDLE_ROUTE = {"at": "square", "space": 1, "stops": []}


def token(name):
    return f"{name}-0123456789abcdef"


def write_files(city, couriers, restaurants=("luigi",), folder="."):
    os.makedirs(folder, exist_ok=True)
    with open(f"{folder}/city.json", "w") as file:
        file.write(json.dumps(city))
    for path, names in [("couriers.txt", couriers), ("restaurants.txt", restaurants)]:
        with open(f"{folder}/{path}", "w") as file:
            file.writelines(f"{name} 0 {token(name)}\n" for name in names)


def allow_many_connections():
    _, most_files = resource.getrlimit(resource.RLIMIT_NOFILE)
    resource.setrlimit(resource.RLIMIT_NOFILE, (min(most_files, 65536), most_files))


@contextlib.contextmanager
def run_broker(*flags, megabytes=None, ends_in_a_crash=False, **popen_options):
    """Yields the broker once it's listening. Afterwards it has to shut down cleanly, or is killed."""
    memory = {} if megabytes is None else {"STET_MEMORY": f"{megabytes}M"}
    broker = subprocess.Popen(
        [os.environ["PROGRAM"], f"--listen={HOST}:{PORT}", *FILE_FLAGS, *flags],
        stdout=subprocess.PIPE,
        env={**os.environ, **memory},
        **popen_options,
    )
    try:
        assert broker.stdout.readline().startswith(b"listening on")
        yield broker
        if not ends_in_a_crash:
            broker.terminate()
            assert broker.wait(30) == 0
    finally:
        broker.kill()
        broker.wait()


def line_of(request):
    return json.dumps(request).encode() + b"\n"


class Client:
    """One connection to the broker."""

    timeout = 30

    def __init__(self):
        with socket.create_connection((HOST, PORT), self.timeout) as connection:
            self.stream = connection.makefile("rwb")

    @classmethod
    def sign_in(cls, kind, name):
        client = cls()
        reply = client.ask(type=kind, token=token(name))
        assert reply["type"] == "welcome", reply
        return client

    @classmethod
    def start_shift(cls, name, route=IDLE_ROUTE):
        client = cls.sign_in("courier", name)
        client.report(route)
        return client

    def report(self, route=IDLE_ROUTE, **fields):
        reply = self.ask(type="report", route=route, **fields)
        assert reply == {"type": "ok"}, reply

    def ask(self, **request):
        self.send(**request)
        return self.receive()

    def send(self, **request):
        self.stream.write(line_of(request))
        self.stream.flush()

    def receive(self):
        return json.loads(self.stream.readline())

    def close(self):
        self.stream.close()


class AsyncClient:
    """The same, for a script that has to read hundreds of connections at once."""

    def __init__(self, name, reader, writer):
        self.name, self.reader, self.writer = name, reader, writer

    @classmethod
    async def sign_in(cls, kind, name):
        client = cls(name, *await asyncio.open_connection(HOST, PORT))
        reply = await client.ask(type=kind, token=token(name))
        assert reply["type"] == "welcome", reply
        return client

    @classmethod
    async def start_shift(cls, name, route=IDLE_ROUTE):
        client = await cls.sign_in("courier", name)
        reply = await client.ask(type="report", route=route)
        assert reply == {"type": "ok"}, reply
        return client

    async def ask(self, **request):
        self.writer.write(line_of(request))
        return await self.receive()

    async def receive(self):
        return json.loads(await self.reader.readline())
