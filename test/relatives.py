#!/usr/bin/env python3
"""Compares renames of random names with a plain model of README.md's rules for relatives."""
import json
import os
import pathlib
import random
import re
import subprocess


INITIALISMS = ("id", "http", "https")


def go_title(word):
    return word.upper() if word in INITIALISMS else "IDs" if word == "ids" else word.title()


STYLES = {
    "snake": ("_", str.lower, str.lower),
    "screaming": ("_", str.upper, str.upper),
    "kebab": ("-", str.lower, str.lower),
    "camel": ("", str.lower, str.title),
    "pascal": ("", str.title, str.title),
    "go_camel": ("", str.lower, go_title),
    "go_pascal": ("", go_title, go_title),
}
WORDS = ["cart", "cart", "cart", "carts", "cartoon", "id", "id", "ids", "big", "http", "x", "2"]
RENAMES = [
    ("cart", "new bag"), ("cart", "big cart"), ("cart", "cart id"), ("cart id", "bag id"),
    ("big cart", "cart"), ("id", "http key"), ("carts", "cart"), ("cart cart", "pair"),
    ("ids", "keys"), ("carts", "cart ids"),
]


def spell(style, words):
    separator, first, rest = STYLES[style]
    return separator.join([first(words[0])] + [rest(word) for word in words[1:]])


def split(name):
    """Returns the words at the even positions, and what's between them at the odd ones."""
    in_plural = "|".join(
        f"(?<=(?<![A-Z]){word[:-1].upper()}){word[-1].upper()}s(?![a-z])" for word in INITIALISMS
    )
    joint = rf"([_-]+|(?<=[a-z0-9])(?=[A-Z])|(?<=[A-Z])(?=[A-Z][a-z])(?!{in_plural}))"
    return re.split(joint, name.strip("_-"))


def words_of(name):
    return [word.lower() for word in split(name)[::2]]


def places(said, words):
    forms = (said, said[:-1] + [said[-1] + "s"])
    return [at for at in range(len(words)) if words[at:at + len(said)] in forms]


def old_places(name, old, new):
    words = words_of(name)
    in_new_name = [at + offset for at in places(new, words) for offset in places(old, new)]
    return [at for at in places(old, words) if at not in in_new_name]


def respell(name, old, new, styles):
    parts, done = split(name), 0
    changed = list(parts)
    for at in old_places(name, old, new):
        start, end = 2 * at, 2 * (at + len(old)) - 1
        fitting = [s for s in styles + list(STYLES) if spell(s, old) == "".join(parts[start:end])]
        joint = parts[end] if end < len(parts) else parts[start - 1] if start > 0 else None
        if fitting and start >= done:
            style = ([s for s in fitting if STYLES[s][0] == joint] + fitting)[0]
            changed[start:end] = [spell(style, new)] + [""] * (end - start - 1)
            done = end
    return name.replace(name.strip("_-"), "".join(changed))


def expected(text, old, new, styles, is_everywhere, exceptions):
    """Returns the new text, the summary's sentences and the exit code."""
    left, spared = {}, []

    def renamed(match):
        name = after = match[0]
        for style in styles:
            if spell(style, old) == name:
                return spell(style, new)
        if not old_places(name, old, new):
            return name
        if words_of(name) in exceptions:
            spared.append(words_of(name))
            return name
        if is_everywhere:
            after = respell(name, old, new, styles)
        if old_places(after, old, new):
            left.setdefault(name, text.count("\n", 0, match.start()) + 1)
        return after

    new_text = re.sub(r"\w+(-\w+)*" if "kebab" in styles else r"\w+", renamed, text)
    rename = " ".join(old + ["to"] + new)
    missing = [" ".join(words) for words in exceptions if words not in spared]
    if missing or new_text == text:
        what = (missing + ["the old name"])[0]
        said = ["Nothing was changed.", f"Skipped {rename}, because {what} wasn't found."]
    else:
        said = [f"Renamed {rename}, in 1 file. The check passed."]
    if missing:
        return text, said, 1

    for name, line in list(left.items())[:1]:
        count = f"{len(left)} other name{'s' if len(left) > 1 else ''}"
        first = f"{' '.join(words_of(name))} on line {line} of code"
        said.append(f"I left {' '.join(old)} in {count}, first in {first}.")
        if not is_everywhere:
            said.append("To include longer names, say everywhere after that rename.")
    return new_text, said, int(new_text == text or (is_everywhere and bool(left)))


def random_name():
    pieces = [
        spell(random.choice(list(STYLES)), random.choices(WORDS, k=random.randint(1, 3)))
        for _ in range(random.randint(1, 2))
    ]
    return random.choice(["", "", "_"]) + random.choice(["", "_", "__", "-", "--"]).join(pieces)


random.seed(1)
code = pathlib.Path("code")
for _ in range(400):
    names = [random_name() for _ in range(random.choice([2, 40]))]
    text = "".join(name + random.choice(" .\n") for name in names)
    styles = random.sample(list(STYLES), random.randint(1, 3))
    old, new = (name.split() for name in random.choice(RENAMES))
    is_everywhere = random.random() < 0.8
    related = [words_of(name) for name in names if places(old, words_of(name))]
    exceptions = related[:random.randint(0, 2)] if is_everywhere else []

    helper = {"name": "code", "files": ["code"], "styles": styles}
    pathlib.Path(".spoken-rename.json").write_text(json.dumps({"helpers": [helper], "check": ["true"]}))
    code.write_text(text)
    os.utime(code, (0, 0))  # So that no run waits for the next second.

    words = old + ["to"] + new + ["anyway"] + ["everywhere"] * is_everywhere
    words += [word for exception in exceptions for word in ["except"] + exception]
    run = subprocess.run([os.environ["PROGRAM"]] + words, input="", capture_output=True, text=True)
    found = (code.read_text(), run.stdout.splitlines(), run.returncode)
    wanted = expected(text, old, new, styles, is_everywhere, exceptions)
    assert found == wanted, f"{words} with {styles} in\n{text!r}\n{found}\n{wanted}"
