import widgets/toasts
import widgets/tooltips
import ./state
import ./views/editor { Editor }
import ./views/masthead { Masthead }
import ./views/stack { Stack }

view Page() {
  <div class="page dark" on.keydown.escape={state.close()}>
    <Masthead/>
    <main>
      <div class="workbench"><Stack/></div>
    </main>
    if editor.is_open { <Editor/> }
    <toasts.ToastList/>
    <tooltips.Tooltips/>
  </div>
}
