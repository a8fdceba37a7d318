import icons { Icon }
import widgets/tooltips
import ./state
import ./views/stack { Stack }

view Page() {
  <div class="page dark" on.keydown.escape={state.close()}>
    <header class="masthead">
      <h1><Icon name={icons.moon_star}/>"Overnight Batch Year"</h1>
    </header>
    <main>
      <div class="workbench"><Stack/></div>
    </main>
    <tooltips.Tooltips/>
  </div>
}
