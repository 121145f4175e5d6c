#!/usr/bin/env python3
"""Reads names and the words around them from left to right, by where Chromium draws each letter."""
import json, tempfile
from built_server import serving, sign_in, sign_up
from chromium import open_tab

AS_DRAWN = """(element => {
  const letters = [], texts = document.createTreeWalker(element, NodeFilter.SHOW_TEXT)
  while (texts.nextNode()) {
    for (const { 0: letter, index } of texts.currentNode.data.matchAll(/[^\\p{Cf}]/gu)) {
      const range = new Range()
      range.setStart(texts.currentNode, index)
      range.setEnd(texts.currentNode, index + letter.length)
      const box = range.getBoundingClientRect()
      if (box.width > 0) letters.push({ letter, box })
    }
  }
  letters.sort(({ box: a }, { box: b }) => Math.abs(a.y - b.y) > a.height / 2 ? a.y - b.y : a.x - b.x)
  return letters.map(it => it.letter).join("")
})"""


def drawn(tab, selector):
    return tab.run(f"[...document.querySelectorAll({json.dumps(selector)})].map({AS_DRAWN})")


def expect_drawn(tab, selector, *expected):
    found = drawn(tab, selector)
    assert found == list(expected), f"{selector} reads {found}, and not {expected}"


def rename(client, name):
    client.call("account/rename", change={"was": client.call("account/my_name"), "now": name})


def check(server_log, tab):
    teacher = sign_in("admin")
    book = {"class_name": "Period 3", "title": "Emma", "author": "", "length": 200, "due": "2099-01-01"}
    class_id = teacher.call("classes/start", assignment=book)
    code = teacher.call("classes/taught", class_id=class_id)["join_code"]
    locked, reached = [
        teacher.call("questions/pin", class_id=class_id, details={"page": page, "text": "Why?"}) for page in [90, 20]
    ]
    for address, name in [("aaron", "Aaron\u202e"), ("maria", "Maria Lopez"), ("noel", "Noel Smith")]:
        student = sign_up(address, server_log)
        rename(student, name)
        student.call("classes/join", code=code)
        student.call("logs/add", class_id=class_id, first=1, last=30)

    for question in [locked, reached]:
        tab.visit(teacher, f"/teach/{class_id}/questions/{question}")
        expect_drawn(tab, ".names p", "Aaron, Maria Lopez, Noel Smith")


with tempfile.TemporaryDirectory() as folder, serving(folder) as server_log, open_tab() as tab:
    check(server_log, tab)
