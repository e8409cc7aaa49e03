import icons { Icon }
import ./hand
import ./journal { Journal }
import ./report { Report }
import ./stage { Stage }

view Page() {
  <main class="room dark">
    <header>
      <h1>"One Winter Under Glass"</h1>
      <p>"Rebuild a street you remember. Shake it, and watch the neighbors dig each other out."</p>
    </header>
    <div class="tools">
      <button class="primary" on.click={hand.shake_well()}>
        <Icon name={icons.snowflake}/>"Shake the globe"
      </button>
    </div>
    <Stage/>
    <aside class="notebook">
      <div class="paper light"><div class="sheet"><Journal/></div></div>
      <Report/>
    </aside>
  </main>
}
