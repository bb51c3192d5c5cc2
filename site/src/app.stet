import widgets/tooltips
import ./game
import ./screens/dressing { Dressing }
import ./screens/outcome { Outcome }

view Page() {
  <main class="light reef">
    <h1>"Mistaken for the Admiral"</h1>
    if game.is_reading and game.season.visits.last() is some(visit) {
      <Outcome visit={visit}/>
    } else if game.season.tide() is some(tide) {
      <Dressing tide={tide}/>
    }
    <tooltips.Tooltips/>
  </main>
}
