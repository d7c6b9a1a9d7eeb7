import ./game
import ./views/desk { Desk }
import ./views/menu { Menu }
import ./views/scene { Scene }

view Page() {
  <main class="dark page">
    <header class="masthead"><h1>"The Valet's Packed Lot"</h1></header>
    <Scene/>
    <aside class="desk">
      match game.phase {
        :menu => <Menu/>
        :playing => <Desk/>
      }
    </aside>
  </main>
}
