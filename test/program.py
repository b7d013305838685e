# Saves patterns and runs the built program, $PROGRAM, for the scripts here and in slow/.
import os
import subprocess

PROGRAM = os.path.abspath(os.environ["PROGRAM"])


def save_picture(name, width, rows):
    """Each row is a number whose highest bit is the first end."""
    padding = -width % 8
    with open(name, "wb") as file:
        file.write(b"P4 %d %d\n" % (width, len(rows)))
        file.writelines((row << padding).to_bytes((width + padding) // 8, "big") for row in rows)


def run(*arguments, max_seconds, exit_code=0, cores=None, input=None):
    """Returns the finished process, which has to have ended in time and with this exit code."""
    environment = dict(os.environ, STET_CORES=str(cores)) if cores else None
    result = subprocess.run(
        [PROGRAM, *map(str, arguments)],
        input=input,
        env=environment,
        timeout=max_seconds,
        capture_output=True,
        text=True,
    )
    assert result.returncode == exit_code, (arguments, result.returncode, result.stderr)
    return result
