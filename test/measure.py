# Builds a program from tests/programs/, and measures its runs, for cost.py and scenes.py.
import collections, contextlib, os, shutil, subprocess, sys, tempfile

# The seconds are the processor's, which a busy machine changes least.
Run = collections.namedtuple("Run", "output peak_kb seconds")


def execute(*command):
    return subprocess.run(command, check=True, capture_output=True, text=True, timeout=120)


# Yields a function that runs the program with the given arguments, and returns a Run.
@contextlib.contextmanager
def built(name):
    # A child of Python would count Python's memory in its peak, and one of GNU time doesn't.
    if not shutil.which("time"):
        with open(os.environ["SKIP_FILE"], "w") as reason:
            reason.write("it needs GNU time")
        sys.exit(0)

    with tempfile.TemporaryDirectory() as folder:
        program = os.path.join(folder, name)
        execute("stet", "build", f"tests/programs/{name}.stet", "-o", program)

        def run(*arguments):
            done = execute("time", "-f", "%M %U %S", program, *map(str, arguments))
            peak_kb, user, system = done.stderr.split()
            return Run(done.stdout, int(peak_kb), float(user) + float(system))

        yield run
