import ./stage { Stage }

view Page() {
  <main class="game">
    <div class="scene"><Stage/></div>
  </main>
}
