#!/usr/bin/env python3
"""Runs the built program, $PROGRAM, on a very long book and on text that could make it slow."""
import os
import pathlib
import re
import signal
import subprocess

EXAMPLE = (pathlib.Path(__file__).parent.parent / "examples" / "ferry.md").read_text("utf-8")


def run(text, *options):
    # Each run takes well under a second, or else hours if the work grows as the square of the text.
    done = subprocess.run(
        [os.environ["PROGRAM"], *options, "-"], input=text.encode(), capture_output=True, timeout=60
    )
    assert not done.stderr, done.stderr
    return done.returncode, done.stdout.decode()


def unescape(match):
    return chr(int(match[2], 16)) if match[2] else {"n": "\n", "\\": "\\"}[match[1]]


def check_book():
    copies = 5000  # about 700,000 words
    book = EXAMPLE.replace("Mara", "Zoë").replace("\n", "\r\n") * copies
    code, findings = run(book)
    assert code == 1
    for kind in ["quote", "tense", "person"]:
        assert findings.count(f": {kind}: ") == copies, kind

    lines = book.split("\n")
    cited = re.findall(r"(\w+) \((\d+):(\d+)\)", findings)
    assert len(cited) == 8 * copies
    for word, line, column in cited:
        assert lines[int(line) - 1][int(column) - 1 :].startswith(word), (word, line, column)

    code, listing = run(book, "--voices")
    assert code == 0
    passages = re.findall(r"^-:\d+:\d+: (?:speech|thought|narration): \[(.*)\]$", listing, re.M)
    assert re.sub(r"\\(n|\\|u\{(\w+)\})", unescape, "".join(passages)) == book


def check_repetitive_text():
    for unit, expected_code in [
        ('"a ', 1),
        ('a" ', 1),
        ("'a\n\nb\n\n", 1),
        ("x 'a.\" ", 1),
        ('"A.\n', 1),
        ("x 'cats' ", 0),
        ("'em ", 0),
        ("'Tis so.\n\n", 0),
        ("'Tis so.\n\n'A.' ", 0),
        ("'Tis dogs'. ", 0),
        ("x 'all ", 0),
        ("x 'all \"a\" x 'is,' ", 0),
        ("'A 'b ", 1),
        ("'Tis so 'bs' x. ", 0),
        ("'Tis \"a.\" ", 0),
        ("'A.\n\nB.\n\n'Tis.'\n\n", 1),
        ("\"a 'b ", 1),
        ("\"a 'b \"c\" d' ", 1),
        ("'em \"1\" x' ", 0),
        ("*a _b ", 0),
        ("*a\n\n", 0),
        ("*", 0),
        ("*un*happy ", 0),
        ("*a f*** ", 0),
        ("a*", 0),
        ("<b>", 0),
        ("a\\'", 0),
        ('"*a" ', 0),
        ('*a "*b"\n\n', 0),
        ("a", 0),
        ("slowly ", 0),
        ("she was ", 0),
        ("James' ", 0),
        ("\n", 0),
        ("\n>", 0),
        ('\n>\n> "A.', 1),
    ]:
        assert run("So. " + unit * 200_000)[0] == expected_code, unit

    assert run("*a _b " * 100_000 + "c* d_ " * 100_000)[0] == 0
    assert run('"' + "so, 'A " * 200_000 + '."')[0] == 1
    assert run("\"A, 'B, " * 100_000 + "so." + "'\"" * 100_000)[0] == 0
    assert run("\"A, 'B, " * 200_000 + "so." + "\" b' so." * 200_000)[0] == 1
    assert run("'A " + "\"b, 'C' d\" " * 200_000 + "so.'")[0] == 0
    assert run("'A " + "so 'b " * 200_000 + "so.'")[0] == 0
    assert run("'Tis " + "so 'b " * 200_000 + "so.'")[0] == 0
    assert run("'Tis " + "so 'b " * 200_000)[0] == 1
    assert run("'Tis so.\n\n" * 200_000 + "'A.'")[0] == 0
    assert run("'Tis so. " * 200_000 + "Go, she said.\n\n'A.'")[0] == 0
    assert run("\"A,\" he said. 'Tis so. " * 200_000 + "\n\n'B,' she said.")[0] == 0
    assert run("> " * 200_000 + "'A.'")[0] == 0
    assert run("'A" + "\n>" * 200_000 + " dogs' x" * 200_000)[0] == 1
    assert run("'A" + " " * 200_000 + " dogs' x" * 200_000)[0] == 1
    assert run("\\* " * 200_000) == (0, "")
    assert run("**Chapter 2:** " * 200_000) == (0, "")

    assert run("Chapter " + "1 " * 200_000 + "The End") == (0, "")
    assert run("Chapter " + "1 " * 200_000 + "went by")[1].count("scene") == 1
    assert run("<center>" * 200_000 + "*" + "</center>" * 200_000) == (0, "")

    many_names = "".join(f"N{i}s ran. N{i}s hid. " for i in range(100_000))
    assert run(many_names) == (0, "-:1:1: scene 1: past tense, not first person\n")


def check_many_notes():
    count = 200_000
    code, findings = run("So.\n" + "<!-- slips: present -->\nShe ran.\n" * count, "--sustained", "1")
    assert code == 1 and findings.count("where the present was agreed") == count
    assert findings.endswith(f"    ran ({2 * count + 1}:5)\n")

    for unit, mistakes in [
        ("<!-- slips: end -->\n", count - 1),
        ("<!-- slips: past -->\n\n", count),
        ("<!-- slips: so -->\nShe ran.\n", count),
        ("<!-- slips: third -->\nShe ran.\n<!-- slips: end -->\n", 0),
        ('"A.\n> <!-- slips: any tense -->\n', 1),
    ]:
        chapter = "<!-- slips: past -->\nSo.\n" + unit * count
        assert run(chapter)[1].count(": note: ") == mistakes, unit
        assert run(chapter, "--voices")[1].count("slips:") == chapter.count("slips:"), unit

    assert run("> " * count + "<!-- slips: " + "past, " * count + "-->")[0] == 1


def check_many_comments():
    count = 200_000
    code, findings = run("She ran. <!-- I am\n-->" * count + '"Go.')
    assert code == 1 and f"-:{count + 1}:4: quote: " in findings

    code, findings = run("It <!-- was -->is. " * count, "--tense", "past")
    assert code == 1 and findings.endswith(f" more up to 1:{19 * count - 3}\n")

    for unit in [
        '<!-- "I am -->',
        '> <!-- "I am -->\n',
        '<!--\n\n"I am\n\n--> ',
        "<!-- so\n<!-- slips: any tense -->\n-->So.\n",
        "<!-- ",
        "<!-- \n",
        "<!-",
        "-->",
    ]:
        chapter = "She ran.\n" + unit * count
        assert run(chapter) == (0, "-:1:1: scene 1: past tense, not first person\n"), unit
        assert run(chapter, "--voices")[1].count("<!--") == chapter.count("<!--"), unit

    assert run("*<!-- so -->" * count) == (0, "")
    assert run("*** <!-- so -->\nIt was.\n" * count)[1].count("scene") == count
    assert run("<!--" + EXAMPLE.replace("#", "").replace("*", "") * 5000 + "-->") == (0, "")


def check_closed_pipe():
    pipe = subprocess.PIPE
    child = subprocess.Popen([os.environ["PROGRAM"], "-"], stdin=pipe, stdout=pipe, stderr=pipe)
    child.stdout.close()
    child.stdin.write(EXAMPLE.encode())
    child.stdin.close()
    assert child.wait(timeout=60) == -signal.SIGPIPE  # which a shell shows as 141
    assert not child.stderr.read()


check_book()
check_repetitive_text()
check_many_notes()
check_many_comments()
check_closed_pipe()
