import widgets/tooltips
import ./art/crab { Crab }
import ./game
import ./parts/wardrobe_panel { Wardrobe }

view Page() {
  <main class="light reef">
    <h1>"Mistaken for the Admiral"</h1>
    <div class="workbench">
      <svg viewBox="-300 -240 600 260" role="img" aria-label="The crab">
        <Crab outfit={game.outfit}/>
      </svg>
      <Wardrobe/>
    </div>
    <tooltips.Tooltips/>
  </main>
}
