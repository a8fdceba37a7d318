import icons { Icon }
import ./views/stack { Stack }

view Page() {
  <div class="page dark">
    <header class="masthead">
      <h1><Icon name={icons.moon_star}/>"Overnight Batch Year"</h1>
    </header>
    <main>
      <div class="workbench"><Stack/></div>
    </main>
  </div>
}
