import ./controls { Controls }
import ./game
import ./parts { Parts }
import ./stage { Stage }
import ./story { hour_of, narration_of }

view Page() {
  <main class="dark">
    <div class="scene"><Stage/></div>
    <aside>
      <h1>"Licked Out of the Ice"</h1>
      <section>
        <h2 id="hour">{hour_of(game.shot)}</h2>
        <p id="narration" role="status">{narration_of(game.shot)}</p>
        <Controls/>
      </section>
      <section><Parts/></section>
    </aside>
  </main>
}
