import ./stage { Stage }

view Page() {
  <main class="dark">
    <header class="intro"><h1>"Hot Spring Terraces"</h1></header>
    <section class="stage" aria-label="The mountainside"><Stage/></section>
  </main>
}
