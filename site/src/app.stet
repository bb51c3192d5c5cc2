import widgets/tabs
import widgets/tooltips
import ./game
import ./parts/chart { Chart }
import ./parts/place_tabs { PlaceTabs }
import ./parts/stage { Room }
import ./parts/wardrobe_panel { Wardrobe }

view Page() {
  <main class="light reef">
    <h1>"Mistaken for the Admiral"</h1>
    <PlaceTabs/>
    <tabs.Panel id="places" class="workbench">
      <Room place={game.place} outfit={game.outfit}/>
      <div class="sidebar">
        <Wardrobe/>
        <div class="paper charts">
          for neighbor in game.place.witnesses() {
            <Chart neighbor={neighbor} outfit={game.outfit}/>
          }
        </div>
      </div>
    </tabs.Panel>
    <tooltips.Tooltips/>
  </main>
}
