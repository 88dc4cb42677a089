import widgets/dialog
import widgets/toasts
import widgets/tooltips
import ./session
import ./views/bench { Bench }
import ./views/controls { Controls }
import ./views/notebook { Notebook }
import ./views/outcome { Outcome }
import ./views/parts_list { PartsList }
import ./views/sketch { Sketch }

view Page() {
  <div class="page dark">
    <header><h1>"Four Terminals, " <em>"One Sealed Tin"</em></h1></header>
    <main>
      <section class="column" aria-label="The bench"><Bench/><Controls/></section>
      <div class="column">
        if session.opened is some(opened) { <Outcome opened={opened}/> } else { <PartsList/> }
        <Sketch/>
      </div>
      <div class="column notes"><Notebook/></div>
    </main>
    <dialog.ConfirmDialog/>
    <toasts.ToastList/>
    <tooltips.Tooltips/>
  </div>
}
