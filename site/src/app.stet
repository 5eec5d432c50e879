// Reeling In the Marmot: a game about getting a boot back by its lace.
import ./stage { Stage }

view Page() {
  <main class="game dark">
    <header><h1>"Reeling In the Marmot"</h1></header>
    <div class="stage"><Stage/></div>
  </main>
}
