// The page, which shows whichever screen the game has reached.
import widgets/dialog
import widgets/tooltips
import ./game
import ./parts/top_bar { TopBar }
import ./rules/progress { Progress }
import ./saving
import ./screens/arrival { Arrival }
import ./screens/cloakroom { Cloakroom }
import ./screens/dressing { Dressing }
import ./screens/outcome { Outcome }
import ./screens/title { Title }
import ./screens/verdict { Verdict }

// No handler, however it's added, can save the game without checking that its tab is up to date.
// The strongbox needs no such check, since it can only add pearls.
claim never uses Storage.set except [game.change, saving.add_to_strongbox]

// Nor can one start over unless the player has agreed to it.
claim before game.start_over(_) { dialog.confirm returned true }

// Choosing a season is the only other way to start one, and that can't erase a visit unasked.
claim before Progress.start(progress, _) {
  progress.season.visits.is_empty() or dialog.confirm returned true
}

view Page() {
  <main class="light reef">
    if game.has_begun {
      <TopBar/>
      <Screen/>
    } else {
      <Title/>
    }
    <dialog.ConfirmDialog/>
    <tooltips.Tooltips/>
  </main>
}

view Screen() {
  // Each screen is read from the top, wherever the button that led to it was.
  task show_top {
    restart on game.season, game.latest_visit, game.arriving

    await next_draw()
    Window.scroll_to("top")
  }

  if game.latest_visit is some(visit) {
    <Outcome visit={visit}/>
  } else if game.season.tide() is some(tide) {
    <Dressing key="{game.ball.name}-{tide.name}" tide={tide}/>
  } else if game.season.ball_outfit is some(outfit) {
    if game.arriving is some(celebrity) {
      <Arrival key={celebrity.name} celebrity={celebrity} outfit={outfit}/>
    } else {
      <Verdict outfit={outfit}/>
    }
  } else {
    <Cloakroom/>
  }
}
