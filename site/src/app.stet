import ./stage { Stage }

view Page() {
  <main class="game dark">
    <section class="panel">
      <h1>"A Visitor " <em>"in Slices"</em></h1>
      <p>
        "The citizens of a flat town know solid things only as outlines that come, change and go."
      </p>
    </section>
    <div class="stage"><Stage/></div>
  </main>
}
