import ./game
import ./views/menu { Menu }
import ./views/scene { Scene }
import ./views/ticket { Ticket }

view Page() {
  <main class="dark page">
    <header class="masthead"><h1>"The Valet's Packed Lot"</h1></header>
    <Scene/>
    <aside class="desk">
      match game.phase {
        :menu => <Menu/>
        :playing => if game.hand is some(hand) { <Ticket hand={hand}/> }
      }
    </aside>
  </main>
}
