import ./journal { Journal }
import ./report { Report }
import ./stage { Stage }

view Page() {
  <main class="room dark">
    <header>
      <h1>"One Winter Under Glass"</h1>
      <p>"Rebuild a street you remember. Shake it, and watch the neighbors dig each other out."</p>
    </header>
    <Stage/>
    <aside class="notebook">
      <div class="paper light"><div class="sheet"><Journal/></div></div>
      <Report/>
    </aside>
  </main>
}
