import ./keys
import ./stage { Stage }
import ./transport { Transport }

view Page() {
  <main class="dark" on.keydown={keys.down(event)} on.keyup={keys.up(event)}>
    <header>
      <h1>"The Tingling Nerve Drum"</h1>
      <Transport/>
    </header>
    <div class="theater"><Stage/></div>
  </main>
}
