#!/usr/bin/env -S python3 -B
"""Checks what Chromium gives a screen reader."""
import plays
from chromium import Browser


def expect_heard(browser, *phrases):
    heard = browser.heard()
    for phrase in phrases:
        assert f" {phrase} " in f" {heard} ", f"“{phrase}” isn't in: {heard}"


def check_a_story_its_tabs_and_a_card(browser):
    browser.start_from(None)
    browser.press("Get dressed", "Fire sponge", "Order the queue into line")
    expect_heard(browser, "queue. +2 hearts", "queue. −2 hearts")

    browser.press("Next tide")
    tabs = [node.name for node in browser.tree() if node.role == "tab"]
    assert tabs[0] == "Bakery Polly +2 hearts would vote for you", tabs
    assert tabs[1] == "Post Office Otto −2 hearts", tabs
    card = next(node for node in browser.tree() if node.name == "Sweep up the crumbs")
    assert card.description == "As anyone Polly +1 heart to Admiral Otto 0 hearts to Admiral", card


def check_the_ballots(browser):
    list(plays.first_errand(browser))
    expect_heard(browser, "Polly Nay −3 hearts", "Otto Aye +2 hearts", "Shelley Nay −1 heart")


with Browser() as browser:
    check_a_story_its_tabs_and_a_card(browser)
    check_the_ballots(browser)
