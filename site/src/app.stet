import widgets/toasts
import widgets/tooltips
import ./state
import ./views/editor { Editor }
import ./views/findings { Findings }
import ./views/headline { Headline }
import ./views/job_chapter { Jobs }
import ./views/margin_chapter { Margins }
import ./views/masthead { Masthead }
import ./views/method { Method }
import ./views/night_panel { NightPanel }
import ./views/stack { Stack }
import ./views/winning_chapter { Winning }

view Page() {
  <div class="page dark" on.keydown.escape={state.close()}>
    <Masthead/>
    <main>
      <Headline/>
      <div class="workbench">
        <Stack/>
        if state.open_night is some(night) {
          <NightPanel night={state.shown.nights[night]}/>
        } else {
          <Findings/>
        }
      </div>
      <Margins/>
      // The key starts the section afresh when other nights are shown.
      <Winning key={state.shown_source}/>
      <Jobs/>
      <Method/>
    </main>
    if editor.is_open { <Editor/> }
    <toasts.ToastList/>
    <tooltips.Tooltips/>
  </div>
}
