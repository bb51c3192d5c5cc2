#!/usr/bin/env -S python3 -B
"""Checks what Chromium gives a screen reader."""
import re

import plays
from chromium import Browser


def expect_heard(browser, *phrases):
    heard = browser.heard()
    for phrase in phrases:
        assert f" {phrase} " in f" {heard} ", f"“{phrase}” isn't in: {heard}"


def check_a_story_its_tabs_and_a_card(browser):
    browser.start_from(None)
    browser.press("Get dressed", "Fire sponge", "Order the queue into line")
    expect_heard(browser, "queue. +2 hearts", "queue. −2 hearts")

    browser.press("Next tide")
    tabs = [node.name for node in browser.tree() if node.role == "tab"]
    assert tabs[0] == "Bakery Polly +2 hearts would vote for you", tabs
    assert tabs[1] == "Post Office Otto −2 hearts", tabs
    card = next(node for node in browser.tree() if node.name == "Sweep up the crumbs")
    assert card.description == "As anyone Polly +1 heart to Admiral Otto 0 hearts to Admiral", card


def check_the_ballots(browser):
    list(plays.first_errand(browser))
    expect_heard(browser, "Polly Nay −3 hearts", "Otto Aye +2 hearts", "Shelley Nay −1 heart")


# The figures that are drawn with a heart, whether that's an icon or a character, and the votes.
# What's there only for screen readers doesn't count.
SEEN = """() => {
  const screen = document.querySelector("dialog[open]") ?? document.querySelector("main")
  const seen = selector => [...screen.querySelectorAll(selector)]
    .filter(it => it.checkVisibility() && !it.closest(".sr-only"))
  const words = it => it.textContent.trim()
  const hearts = seen(".hearts, :not(:has(*))")
    .filter(it => it.matches(".hearts") || words(it).includes("♥"))
  return {
    figures: hearts.map(it => words(it).replace(" ♥", "")),
    ticks: seen("[role=tab]:has(.vote) .place-name").map(words),
    votes: seen(".ballot").map(it => words(it).match(/Vote|Aye|Nay/)[0]),
    muted: seen("[aria-label][aria-hidden=true]").map(it => it.ariaLabel),
  }
}"""


def check_screen(browser, screen):
    """What's heard has every heart and vote that's seen, and no others. Gives how many figures."""
    seen, heard = browser.run(SEEN), browser.heard()
    spoken = [f"{it} heart" if it in ("+1", "−1") else f"{it} hearts" for it in seen["figures"]]
    assert sorted(re.findall(r"(?:[+−]\d+|\b0) hearts?\b", heard)) == sorted(spoken), (screen, heard)
    assert re.findall(r"\b(?:Vote|Aye|Nay)\b", heard) == seen["votes"], (screen, heard)
    assert re.findall(r"(?:Post )?\w+(?= \w+ \S+ hearts would vote for you)", heard) == seen["ticks"]
    assert not seen["muted"], (screen, "these labels are never heard", seen["muted"])
    return len(spoken)


def check_every_screen(browser):
    figures = sum(check_screen(browser, screen) for screen in plays.first_errand(browser))
    for seed in range(5):
        browser.resize(390 if seed % 2 else 1280, 800)
        for screen in plays.drawn_season(browser, seed):
            figures += check_screen(browser, f"{screen}, with seed {seed}")

    assert figures > 1000, f"only {figures} figures were found on the screens"


with Browser() as browser:
    check_a_story_its_tabs_and_a_card(browser)
    check_the_ballots(browser)
    check_every_screen(browser)
