#!/usr/bin/env python3
"""Types into the built program, $PROGRAM, on a pseudo-terminal, and checks the line it exports."""
import contextlib
import fcntl
import os
import pty
import select
import struct
import subprocess
import termios
import threading

DOWN, LEFT, SHIFT_TAB, CTRL_END = "\x1b[B", "\x1b[D", "\x1b[Z", "\x1b[1;5F"
NEXT_HINT, PUSH, QUIT, UNDO, UNWRAP = "\x0e", "\x0f", "\x11", "\x1a", "\x15"
FIX, INTERRUPT, KEEP, LABELS, TAB = "\x06", "\x03", "\x0b", "\x0c", "\t"


def paste(text):
    return f"\x1b[200~{text}\x1b[201~"


def discard_screen(keyboard):
    try:
        while os.read(keyboard, 65536):
            pass
    except OSError:
        pass  # On Linux, this is how a read says that the program has closed the terminal.


@contextlib.contextmanager
def running(arguments=(), stderr=None):
    """Starts the program with its output piped, and waits for its first screen."""
    keyboard, terminal = pty.openpty()
    fcntl.ioctl(terminal, termios.TIOCSWINSZ, struct.pack("4H", 24, 80, 0, 0))
    program = subprocess.Popen(
        [os.environ["PROGRAM"], *arguments],
        stdin=terminal,
        stdout=subprocess.PIPE,
        stderr=stderr,
        start_new_session=True,
        preexec_fn=lambda: fcntl.ioctl(0, termios.TIOCSCTTY, 0),
    )
    try:
        wait_for(keyboard, b"undo")
        yield program, keyboard
    finally:
        program.kill()
        os.close(terminal)


def wait_for(keyboard, shown):
    screen = b""
    while shown not in screen:
        assert select.select([keyboard], [], [], 60)[0], f"{shown} was never shown"
        screen += os.read(keyboard, 4096)
    return screen


def exported(keys, arguments=()):
    """Types the keys and quits."""
    with running(arguments) as (program, keyboard):
        threading.Thread(target=discard_screen, args=(keyboard,), daemon=True).start()
        unsent = (keys + QUIT).encode()
        while unsent:
            unsent = unsent[os.write(keyboard, unsent) :]
        output, _ = program.communicate(timeout=60)

    assert program.returncode == 0, program.returncode
    return output.decode()


def left_by_closing_the_terminal(word):
    with running(stderr=subprocess.PIPE) as (program, keyboard):
        os.write(keyboard, paste(word).encode())
        wait_for(keyboard, word.encode())
        os.close(keyboard)
        output, errors = program.communicate(timeout=60)

    assert output == b"" and program.returncode != 0, (output, program.returncode)
    return errors.decode()


def left_by_ctrl_c(text):
    with running(stderr=subprocess.PIPE) as (program, keyboard):
        os.write(keyboard, (paste(text) + INTERRUPT).encode())
        output, errors = program.communicate(timeout=60)

    assert output == b"" and program.returncode == 130, (output, program.returncode)
    return errors.decode()


def check_labels():
    """Ctrl-L has to reach the editor, though the terminal library has a use for it too."""
    with running() as (_, keyboard):
        os.write(keyboard, paste("=IF(a,b,98765)").encode())
        wait_for(keyboard, b"takes")
        for are_shown in (False, True):
            os.write(keyboard, LABELS.encode())
            screen = wait_for(keyboard, b"undo")
            assert b"98765" in screen and (b"else" in screen) == are_shown, screen


def check(actual, line):
    assert actual == line + "\n", actual[:500]


def main():
    # This is the first example in README.md.
    keys = paste('=IF(AND(B2>100,ISBLANK(C2),"late (web)"),0)') + DOWN * 4 + SHIFT_TAB
    check(exported(keys), '=IF(AND(B2>100,ISBLANK(C2)),"late (web)",0)')

    # A misplaced bracket is mended by indentation, and then by following the hint.
    check(exported(paste('=IF(AND(a, F(b), "(y"))') + DOWN * 4 + SHIFT_TAB), '=IF(AND(a,F(b)),"(y")')
    check(exported(paste("=IF(AND(a,b,1,2))") + NEXT_HINT + PUSH * 2), "=IF(AND(a,b),1,2)")

    check(exported(paste('=IF(LEN(TRIM(D2>0)),"y","n")') + FIX * 3), '=IF(LEN(TRIM(D2))>0,"y","n")')
    check_labels()

    check(exported(paste('=IFERROR(B2-C2,"")/B2') + KEEP), "=(B2-C2)/B2")

    with open("ours.txt", "w") as ours:
        ours.write("MARGIN 1\n")
    keys = paste("=SUM(MARGIN(a,b))") + NEXT_HINT + PUSH
    check(exported(keys, ["--functions", "ours.txt"]), "=SUM(MARGIN(a),b)")

    # Other kinds of space have to reach the editor, whether they're typed or pasted.
    text = '=SUM(A1:B5\u00a0B1:C9)\u3000&\u202f"a\u00a0b"'
    for keys in (text, paste(text)):
        check(exported(keys), '=SUM(A1:B5 B1:C9)&"a\u00a0b"')

    check(left_by_closing_the_terminal("98765"), "98765")
    check(left_by_ctrl_c('"\u200e\x01"'), '"\u200e\x01"')

    # A paste that isn't marked arrives as keys. This one has Excel's 64 levels.
    lines = ["=IF("]
    for level in range(1, 64):
        lines += ["  " * level + line for line in ("AND(A1>5,LEN(B1)<9),", '"é(",', "IF(")]
    lines.append("  " * 64 + "a,b" + ")" * 64)
    check(exported("\r".join(lines)), "".join(line.strip() for line in lines))

    # Excel allows 8,192 characters and 64 levels. This is far past both.
    levels = 2000
    huge = "=" + 'IF(AND(A1>5,LEN(B1)<9),"é (""a""",' * levels + "0" + ")" * levels
    check(exported(paste(huge) + DOWN * 4 + TAB + UNWRAP + UNDO * 2 + CTRL_END + "+1"), huge + "+1")

    # Ctrl-K drops all but the first condition, or else just the outermost level.
    check(exported(paste(huge) + KEEP), "=AND(A1>5,LEN(B1)<9)")
    inner = huge.replace('IF(AND(A1>5,LEN(B1)<9),"é (""a""",', "", 1)[:-1]
    check(exported(paste(huge) + CTRL_END + LEFT + KEEP), inner)

    # Here every level has a misfit, and the first two are fixed.
    wrong = huge.replace("LEN(B1)<9", "LEN(B1<9)")
    check(exported(paste(wrong) + FIX * 2), wrong.replace("LEN(B1<9)", "LEN(B1)<9", 2))

    # Every call has a no-break space before its bracket, and the only semicolon is dropped.
    spaced = "IFERROR\u00a0(" + "ABS\u00a0(" * levels + "1,5" + ")" * levels + ";0)"
    check(exported(paste(spaced) + KEEP * 3), "ABS (" * (levels - 2) + "1,5" + ")" * (levels - 2))


if __name__ == "__main__":
    main()
