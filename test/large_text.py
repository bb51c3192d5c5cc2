#!/usr/bin/env -S python3 -B
"""Checks that the page fits a 390-pixel phone, with the browser's text at up to 24 pixels."""
import itertools
import json

import plays
from chromium import Browser

# What's wrong with the layout, and the size of each piece of text. A drawing's words are part of
# it, and scale with it.
MEASURE = r"""() => {
  const faults = [], sizes = [], words = []
  const boxOf = it => it.getBoundingClientRect()
  const holds = (outer, inner) => outer.left - 1 <= inner.left && inner.right <= outer.right + 1
  const overlap = (a, b) => Math.min(a.right, b.right) - Math.max(a.left, b.left) > 1
    && Math.min(a.bottom, b.bottom) - Math.max(a.top, b.top) > a.height / 2

  const root = document.documentElement
  if (root.scrollWidth > innerWidth) faults.push(`${root.scrollWidth - innerWidth} pixels too wide`)
  for (const it of document.querySelectorAll("dialog[open], .onward button")) {
    const box = boxOf(it)
    if (box.left < 0 || box.right > innerWidth || box.top < 0 || box.bottom > innerHeight) {
      faults.push(`“${it.ariaLabel ?? it.textContent}” is out of view`)
    }
  }

  const screen = document.querySelector("dialog[open]") ?? document.querySelector("main")
  for (const it of [screen, ...screen.querySelectorAll("*")]) {
    if (/auto|scroll/.test(getComputedStyle(it).overflowX) && it.scrollWidth > it.clientWidth) {
      faults.push(`a ${it.localName} scrolls sideways`)
    }
  }

  for (const select of screen.querySelectorAll("select")) {
    const style = getComputedStyle(select), pen = new OffscreenCanvas(1, 1).getContext("2d")
    const room = select.clientWidth - parseFloat(style.paddingLeft) - parseFloat(style.paddingRight)
    pen.font = style.font
    for (const { text } of select.options) {
      const lines = style.textWrapMode == "wrap" ? text.split(" ") : [text]
      if (lines.some(it => pen.measureText(it).width > room)) faults.push(`“${text}” is cut off`)
    }
  }

  const texts = document.createTreeWalker(screen, NodeFilter.SHOW_TEXT)
  for (let text; (text = texts.nextNode()); ) {
    const owner = text.parentElement, around = []
    for (let it = owner; it; it = it == screen ? null : it.parentElement) around.push(it)
    const isForReaders = around.some(it => getComputedStyle(it).clipPath != "none")
    if (owner.closest("svg") || isForReaders || !owner.checkVisibility()) continue

    // What's been moved out of its parent's box only has to fit the screen.
    const moved = around.findIndex(it => getComputedStyle(it).position == "absolute")
    if (moved >= 0) around.splice(moved + 1, Infinity, screen)

    sizes.push([text.data, parseFloat(getComputedStyle(owner).fontSize)])
    for (const match of text.data.matchAll(/[^\s-]+/g)) {
      const range = new Range(), [word] = match
      range.setStart(text, match.index)
      range.setEnd(text, match.index + word.length)
      const box = boxOf(range), bar = owner.closest(".onward")
      if (new Set([...range.getClientRects()].map(it => it.top)).size > 1) {
        faults.push(`“${word}” is split`)
      } else if (around.some(it => it.clientWidth && !holds(boxOf(it), box))) {
        faults.push(`“${word}” is cut off or spills out`)
      }

      const under = words.find(it => it.bar == bar && overlap(it.box, box))
      if (under) faults.push(`“${word}” is on top of “${under.word}”`)
      words.push({ word, box, bar })
    }
  }

  const pinned = screen.querySelector(".onward")
  if (pinned) {
    const lowest = boxOf(pinned).top + root.scrollHeight - innerHeight - scrollY
    const covered = words.find(it => !it.bar && it.box.bottom > lowest)
    if (covered) faults.push(`“${covered.word}” can't be scrolled out from under the bar`)
  }

  return { faults, sizes }
}"""


def damaged_save(browser):
    browser.start_from(json.dumps({"place": "moon", "pearls": plays.EVERY_PEARL}))
    yield "the title, with its notice"


def measure(browser, pixels, play):
    browser.set_text_size(pixels)
    return [(f"{screen}, at {pixels} pixels", browser.run(MEASURE)) for screen in play]


def usual_screens(browser):
    return itertools.chain(
        plays.first_errand(browser), plays.dialogs(browser), damaged_save(browser)
    )


with Browser() as browser:
    browser.resize(390, 800)
    plain, large = (measure(browser, pixels, usual_screens(browser)) for pixels in (16, 24))
    screens = plain + large
    for seed, pixels in enumerate([*range(17, 24), *[24] * len(plays.BALLS)]):
        screens += measure(browser, pixels, plays.drawn_season(browser, seed))

    faults = [f"{screen}: {fault}" for screen, found in screens for fault in found["faults"]]
    for (_, before), (screen, after) in zip(plain, large):
        for (text, small), (_, big) in zip(before["sizes"], after["sizes"], strict=True):
            if big < small * 24 / 16 - 0.01:
                faults.append(f"{screen}: “{text}” is smaller than the player asked")

    assert not faults, "\n".join(dict.fromkeys(faults))
