#!/usr/bin/env -S python3 -B
"""Mixes random edits with every route to Undo and Redo, and keeps a plain list of past forms.

It's a script because a page test can't give the commands that are in the browser's own menus.
"""
import random

from chromium import open_tab

FIELDS = "input:not([type])"
CONTROLS = ":is(input, select, button, [tabindex]):not(:disabled)"
FORM = """JSON.stringify([
  localStorage.draft,
  [...document.querySelectorAll(".form input")].map(field => field.value),
])"""
KEYS = {"Undo": ["ctrl+z", "meta+z"], "Redo": ["ctrl+shift+z", "meta+shift+z", "ctrl+y", "meta+y"]}


def any_of(tab, selector):
    """Returns a selector for one of the matches, chosen at random, and that one's name."""
    name = tab.run(f"""{{
      document.querySelector("[data-any]")?.removeAttribute("data-any")
      const shown = [...document.querySelectorAll(`{selector}`)].filter(it => it.checkVisibility())
      const it = shown[{random.randrange(1000)} % shown.length]
      it.setAttribute("data-any", "")
      it.ariaLabel ?? it.labels?.[0]?.textContent ?? it.textContent
    }}""")
    return "[data-any]", name


def edit(tab):
    """Makes one change, and returns the name of the field if it was typed."""
    kind = random.choice(["type", "type", "delete", "paste", "remove", "example"])
    if kind in ["type", "delete"]:
        field, name = any_of(tab, FIELDS)
        tab.select(field)
        tab.type(str(random.randrange(10, 99))) if kind == "type" else tab.press("Backspace")
        return name
    if kind == "paste":
        tab.select(any_of(tab, ".entry input")[0])
        tab.paste("".join(f"{random.randrange(1, 99)}00\n" for _ in range(3)))
    elif kind == "remove" and tab.run("document.querySelectorAll('.entry').length") > 1:
        tab.click(any_of(tab, ".entry button")[0])
    else:
        tab.click(".masthead [aria-haspopup]")
        tab.click(any_of(tab, "[role=menuitem]")[0])
    return None


def ask_for(tab, command):
    """Asks for Undo or Redo by some route, and says how."""
    route = random.choice(["button", "key", "key", "key in a menu", "browser's menu", "script"])
    control, focus = any_of(tab, random.choice([FIELDS, CONTROLS]))
    tab.on(control, random.choice(["it.focus()"] * 5 + ["{ it.focus(); it.blur() }"]))
    if route == "button":
        tab.click(f"[aria-label={command}]")
    elif route == "key":
        tab.press(random.choice(KEYS[command]))
    elif route == "key in a menu":
        tab.click(".masthead [aria-haspopup]")
        tab.press(random.choice(KEYS[command]))
        tab.click("h1")
    elif route == "browser's menu":
        tab.press("", commands=[command])
    else:
        tab.run(f"document.execCommand('{command}')")
    return route, focus


def walk(tab, steps):
    # Nothing is saved until the first change, and a reload forgets that change's step.
    tab.click("[aria-label=Navy]")
    tab.visit(tab.run("location.href"))
    form, typing_in = tab.run(FORM), None
    forms = {"Undo": [], "Redo": []}
    for step in range(steps):
        command = random.choice([None, None, None, "Undo", "Undo", "Redo"])
        if command is None:
            field = edit(tab)
            now = tab.run(FORM)
            if now != form:
                if field is None or field != typing_in:
                    forms = {"Undo": forms["Undo"] + [form], "Redo": []}
                typing_in = field
        else:
            route, focus = ask_for(tab, command)
            now = tab.run(FORM)
            if now == form and route in ["browser's menu", "script"]:
                continue
            expected = forms[command][-1] if forms[command] else form
            assert now == expected, (
                f"step {step}: {command} by {route}, from {focus}, gave\n{now}\nand not\n{expected}"
            )
            if forms[command]:
                forms[command].pop()
                forms["Redo" if command == "Undo" else "Undo"].append(form)
                typing_in = None
        form = now


random.seed(1)
with open_tab() as tab:
    walk(tab, 200)
