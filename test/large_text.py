#!/usr/bin/env -S python3 -B
"""Checks that the page fits a 390-pixel phone, with the browser's text at up to 24 pixels."""
import itertools

import plays
from chromium import Browser

FAULTS = """() => {
  const faults = []
  const root = document.documentElement
  if (root.scrollWidth > innerWidth) faults.push(`${root.scrollWidth - innerWidth} pixels too wide`)
  for (const it of document.querySelectorAll("dialog[open], .onward button")) {
    const box = it.getBoundingClientRect()
    if (box.left < 0 || box.right > innerWidth || box.top < 0 || box.bottom > innerHeight) {
      faults.push(`“${it.ariaLabel ?? it.textContent}” is out of view`)
    }
  }

  return faults
}"""


def faults_in(browser, play):
    return [f"{screen}: {fault}" for screen in play for fault in browser.run(FAULTS)]


with Browser() as browser:
    browser.resize(390, 800)
    browser.set_text_size(24)
    play = itertools.chain(plays.first_errand(browser), plays.dialogs(browser))
    faults = faults_in(browser, play)
    assert not faults, "\n".join(faults)
