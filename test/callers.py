"""What scripts share to start the built server and call it. This isn't a script itself."""
import contextlib
import os
import re
import resource
import socket
import subprocess
import tempfile

PORT = int(os.environ["PORT"])
FRIEND, STRANGER = "127.0.0.1", "127.0.0.2"

_, most_files = resource.getrlimit(resource.RLIMIT_NOFILE)
resource.setrlimit(resource.RLIMIT_NOFILE, (min(most_files, 8192), most_files))


@contextlib.contextmanager
def server(**settings):
    """Whatever callers do meanwhile, no connection may be stopped by a panic or for lack of memory."""
    command, env = [os.environ["PROGRAM"], "--listen", f"127.0.0.1:{PORT}"], os.environ | settings
    with tempfile.TemporaryFile("w+") as log:
        with subprocess.Popen(command, stdout=subprocess.PIPE, stderr=log, env=env) as process:
            try:
                assert process.stdout.readline().startswith(b"listening on"), "it didn't start"
                yield process
            finally:
                process.terminate()
                process.wait()
                log.seek(0)
                trouble = re.search(".*(task stopped|memory is short).*", log.read())
                assert not trouble, trouble[0]
    assert process.returncode == 0, "the server didn't stop cleanly"


class Caller:
    def __init__(self, address):
        self.socket = socket.create_connection(("127.0.0.1", PORT), 30, (address, 0))
        self.reader = self.socket.makefile()

    def send(self, text):
        self.socket.sendall(text.encode())

    def ask(self, line, pattern):
        """Sends a line, and returns what the pattern matches in the first line back that fits it."""
        self.send(f"{line}\n")
        for reply in self.reader:
            if found := re.search(pattern, reply):
                return found[0]
        raise AssertionError(f"the server hung up after {line!r}")

    def enter(self, line):
        """Returns the code of the room, and the line that gets the seat back."""
        way_back = self.ask(line, r"rejoin \w+ \w+")
        return way_back.split()[1], way_back

    def hang_up(self):
        """Returns once the server has noticed."""
        self.socket.shutdown(socket.SHUT_WR)
        self.reader.read()
        self.close()

    def close(self):
        self.reader.close()
        self.socket.close()


def open_room(callers, arguments):
    """The first caller types host with these arguments, and the rest join. Returns their ways back."""
    code, way_back = callers[0].enter(f"host {arguments}")
    return [way_back] + [guest.enter(f"join {code}")[1] for guest in callers[1:]]


def pause_a_game():
    """Returns the line that gets its host back in."""
    friends = [Caller(FRIEND), Caller(FRIEND)]
    way_back, _ = open_room(friends, "2")
    for friend in friends:
        friend.hang_up()
    return way_back


def is_kept(way_back):
    return Caller(FRIEND).ask(way_back, "You are Asha|No room") == "You are Asha"


def let_in(address):
    """Returns a new caller, or None if the house is full."""
    caller = Caller(address)
    return None if caller.ask("", "for the commands|is full") == "is full" else caller


def fill_the_house(address, lines):
    """Returns as many callers as are let in, who have sent these lines and read no reply."""
    crowd = []
    while caller := let_in(address):
        caller.socket.setsockopt(socket.SOL_SOCKET, socket.SO_RCVBUF, 4096)
        caller.send(lines)
        crowd.append(caller)
    return crowd
