#!/usr/bin/env python3
"""Reads names and the words around them from left to right, by where Chromium draws each letter."""
import json, random, tempfile
from built_server import serving, wait_for
from chromium import open_tab
from classroom import Classroom

AS_DRAWN = """(element => {
  const letters = [], texts = document.createTreeWalker(element, NodeFilter.SHOW_TEXT)
  while (texts.nextNode()) {
    for (const { 0: letter, index } of texts.currentNode.data.matchAll(/[^\\p{Cf}]/gu)) {
      const range = new Range()
      range.setStart(texts.currentNode, index)
      range.setEnd(texts.currentNode, index + letter.length)
      const box = range.getBoundingClientRect()
      if (box.width > 0) letters.push({ letter, box })
    }
  }
  letters.sort(({ box: a }, { box: b }) => Math.abs(a.y - b.y) > a.height / 2 ? a.y - b.y : a.x - b.x)
  return letters.map(it => it.letter).join("")
})"""


# Everything that Unicode has for setting the direction of other text.
CONTROLS = "\u202a\u202b\u202c\u202d\u202e\u2066\u2067\u2068\u2069"


def odd_names():
    """Gives each name, and its letters from left to right."""
    yield "Aaron\u202e", "Aaron"
    yield "Aaron\u2069\u202e", "Aaron"  # This would get out of a <bdi>.
    yield "Aaron\u200f", "Aaron"
    yield "ليلى", "ىليل"
    yield "ليلى\u2067", "ىليل"
    yield "ليلى\u2029حسن", "نسح ىليل"  # A new paragraph would get out too.
    yield "דן ב.", ".ב ןד"
    draws = random.Random(1)
    for _ in range(5):
        yield "".join(letter + "".join(draws.choices(CONTROLS, k=2)) for letter in "Aaron"), "Aaron"


def drawn(tab, selector):
    return tab.run(f"[...document.querySelectorAll({json.dumps(selector)})].map({AS_DRAWN})")


def expect_drawn(tab, selector, *expected):
    found = wait_for(selector, lambda: [it for it in drawn(tab, selector) if it])
    assert found == list(expected), f"{selector} reads {found}, and not {expected}"


def rename(client, name):
    client.call("account/rename", change={"was": client.call("account/my_name"), "now": name})


def check(server_log, tab):
    room = Classroom(server_log, class_name="כיתה", author="محفوظ", due="2020-01-01")
    teacher, class_id = room.teacher, room.id
    answered, reached, locked = [room.pin(page, "Why?") for page in [10, 20, 90]]
    classmates = [("Maria Lopez", "Maria Lopez"), ("Noel Smith", "Noel Smith"), ("مريم", "ميرم")]
    for number, (name, _) in enumerate(classmates):
        rename(room.enroll(f"classmate{number}", [(1, 40)]), name)

    student = room.enroll("aaron", [(1, 30)])
    student.call("answers/write", class_id=class_id, question_id=answered, wording="Why?", change={"was": None, "now": "So."})
    record = f"/students/{teacher.call('roster/members', class_id=class_id)[-1]['id']}"

    def visit(section):
        tab.visit(teacher, f"/teach/{class_id}{section}")

    for name, shown in odd_names():
        rename(student, name)
        rename(teacher, name)
        for question in [reached, locked]:
            visit(f"/questions/{question}")
            expect_drawn(tab, ".names p", ", ".join(letters for _, letters in sorted([(name, shown), *classmates])))

        visit(f"/questions/{answered}")
        expect_drawn(tab, "article h3", shown)
        tab.click("article button")
        expect_drawn(tab, "form small", f"Only {shown} will see it. Leave it empty for no reply.")

        visit("")
        expect_drawn(tab, f"a[href$='{record}']", shown, shown)
        tab.hover(".lane:nth-child(4)")
        expect_drawn(tab, "[role=tooltip]", f"{shown}: page 30")

        visit("/students")
        expect_drawn(tab, f"a[href$='{record}']", shown)
        visit(record)
        expect_drawn(tab, ".avatar + h2", shown)
        tab.click("h2 ~ button")
        expect_drawn(tab, "dialog[open] h2", f"Remove {shown}?")

        tab.visit(student, f"/read/{class_id}")
        expect_drawn(tab, ".avatar + .wide-only", shown)
        expect_drawn(tab, ".about p", f"התיכ · {shown}", "ظوفحم · 200 pages · Finish by Jan 1, 2020")


with tempfile.TemporaryDirectory() as folder, serving(folder) as server_log, open_tab() as tab:
    check(server_log, tab)
