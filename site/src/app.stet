import ./views/scene { Scene }

view Page() {
  <main class="dark">
    <h1>"The Valet's Packed Lot"</h1>
    <Scene/>
  </main>
}
