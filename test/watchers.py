"""Has the kernel watch the built program for locks and writes, with no tool that may be missing."""
import ctypes
import fcntl
import os
import platform
import resource
import struct

libc = ctypes.CDLL(None, use_errno=True)

# The numbers of the system calls flock and fcntl. Any other processor fails the script.
FLOCK, FCNTL = {"x86_64": (73, 72), "aarch64": (32, 25), "riscv64": (32, 25)}[platform.machine()]

LOCK_COMMANDS = [
    fcntl.F_GETLK, fcntl.F_SETLK, fcntl.F_SETLKW,
    fcntl.F_OFD_GETLK, fcntl.F_OFD_SETLK, fcntl.F_OFD_SETLKW,
    fcntl.F_SETLEASE,
]

BPF_LOAD, BPF_JUMP_IF_EQUAL, BPF_RETURN = 0x20, 0x15, 0x06
CALL_NUMBER, SECOND_ARGUMENT = 0, 24  # offsets in struct seccomp_data
KILL_PROCESS, ALLOW = 0x8000_0000, 0x7FFF_0000
PR_SET_SECCOMP, PR_SET_NO_NEW_PRIVS, SECCOMP_MODE_FILTER = 22, 38, 2
IN_ACCESS, IN_CLOSE_NOWRITE, IN_OPEN, IN_ALL_EVENTS, IN_ISDIR = 0x1, 0x10, 0x20, 0xFFF, 0x4000_0000


def checked(result):
    if result < 0:
        raise OSError(ctypes.get_errno(), os.strerror(ctypes.get_errno()))
    return result


def instruction(code, value, skip_if_false=0):
    return struct.pack("HBBI", code, 0, skip_if_false, value)


def kill_if(value):
    return [instruction(BPF_JUMP_IF_EQUAL, value, 1), instruction(BPF_RETURN, KILL_PROCESS)]


def forbid_locks():
    """From now on, SIGSYS kills this process if it takes, tests or releases a lock or a lease."""
    check_command = [instruction(BPF_LOAD, SECOND_ARGUMENT)]
    for command in LOCK_COMMANDS:
        check_command += kill_if(command)
    program = [
        instruction(BPF_LOAD, CALL_NUMBER),
        *kill_if(FLOCK),
        instruction(BPF_JUMP_IF_EQUAL, FCNTL, len(check_command)),
        *check_command,
        instruction(BPF_RETURN, ALLOW),
    ]
    code = ctypes.create_string_buffer(b"".join(program))
    header = struct.pack("HP", len(program), ctypes.addressof(code))
    resource.setrlimit(resource.RLIMIT_CORE, (0, 0))
    checked(libc.prctl(PR_SET_NO_NEW_PRIVS, *map(ctypes.c_ulong, [1, 0, 0, 0])))
    checked(libc.prctl(PR_SET_SECCOMP, ctypes.c_ulong(SECCOMP_MODE_FILTER), header))


class TreeWatcher:
    """Sees, by inotify, what any process does to the files below a folder."""

    def __init__(self, root):
        self.events = open(checked(libc.inotify_init1(os.O_NONBLOCK | os.O_CLOEXEC)), "rb", 0)
        self.folders = {
            checked(libc.inotify_add_watch(self.events.fileno(), folder, IN_ALL_EVENTS)): folder
            for folder, _, _ in list(os.walk(os.fsencode(root)))
        }

    def take(self):
        """The paths opened since the last call, and those that were changed or opened to write."""
        opened, changed = set(), set()
        events = self.events.read(1 << 23) or b""  # A read fails if it would split an event.
        while events:
            watch, mask, _, size = struct.unpack_from("iIII", events)
            path = os.fsdecode(os.path.join(self.folders[watch], events[16:16 + size].rstrip(b"\0")))
            if mask & IN_OPEN:
                opened.add(path)
            if mask & ~(IN_OPEN | IN_ACCESS | IN_CLOSE_NOWRITE | IN_ISDIR):
                changed.add(path)
            events = events[16 + size:]
        return opened, changed
