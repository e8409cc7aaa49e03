import ./stage { Stage }

view Page() {
  <main class="room dark">
    <header>
      <h1>"One Winter Under Glass"</h1>
      <p>"Rebuild a street you remember. Shake it, and watch the neighbors dig each other out."</p>
    </header>
    <Stage/>
  </main>
}
