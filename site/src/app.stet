import ./network { Network }
import ./stage { Stage }
import ./tour

view Page() {
  <main class="dark">
    <h1>"The Tingling Nerve Drum"</h1>
    <Stage network={Network(tour.body)}/>
  </main>
}
