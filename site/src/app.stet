import ./controls { Controls }
import ./stage { Stage }

view Page() {
  <main class="dark">
    <div class="scene"><Stage/></div>
    <aside>
      <h1>"Licked Out of the Ice"</h1>
      <section><Controls/></section>
    </aside>
  </main>
}
