import widgets/toasts
import widgets/tooltips
import ./keys
import ./notebook { Notebook }
import ./report { Report }
import ./stage { Stage }
import ./toolbox { Toolbox }

view Page() {
  <main class="room dark" on.keydown={keys.press(event)}>
    <header>
      <h1>"One Winter Under Glass"</h1>
      <p>"Rebuild a street you remember. Shake it, and watch the neighbors dig each other out."</p>
    </header>
    <Toolbox/>
    <Stage/>
    <aside class="notebook">
      <Notebook/>
      <Report/>
    </aside>
    <keys.Help/>
    <toasts.ToastList/>
    <tooltips.Tooltips/>
  </main>
}
