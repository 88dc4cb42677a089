import icons { Icon }
import widgets/dialog
import widgets/shortcuts
import widgets/toasts
import widgets/tooltips
import ./keys
import ./rules/shelf { Tin }
import ./session
import ./session/saving
import ./views/bench { Bench }
import ./views/controls { Controls }
import ./views/help { HelpDialog }
import ./views/notebook { Notebook }
import ./views/outcome { Outcome }
import ./views/parts_list { PartsList }
import ./views/shelf_dialog { ShelfDialog }
import ./views/sketch { Sketch }
import ./views/verdict_guard { GuardedButton }
import ./views/working_paper { WorkingPaper }

view Page() {
  var shows_shelf = false
  var shows_help = false
  var has_shown_working = false
  var listener = shortcuts.Listener()

  // The room that's kept for the working stays, so that switching it off doesn't scroll the page.
  task keep_room {
    run while saving.shows_working

    @has_shown_working = true
  }

  <div
    class="page dark"
    on.keydown={if @listener.press(event, keys.commands) is some(shortcut) { keys.run(shortcut) }}
  >
    <header>
      <h1>"Four Terminals, " <em>"One Sealed Tin"</em></h1>
      <GuardedButton class="to-help" on.press={@shows_help = true}>
        <Icon name={icons.book_open}/>"How it works"
      </GuardedButton>
      <GuardedButton class="to-shelf" on.press={@shows_shelf = true}>
        <Icon name={icons.layout_grid}/>
        "Shelf"
        <span class="total">"★ {saving.total_stars} of {Tin.all.size * 3}"</span>
      </GuardedButton>
    </header>
    <main class.roomy={@has_shown_working}>
      <section class="column" aria-label="The bench"><Bench/><Controls/></section>
      <div class="column papers">
        if session.opened is some(opened) { <Outcome opened={opened}/> } else { <PartsList/> }
        <Sketch/>
      </div>
      <div class="column lower">
        <div class="column workings"><WorkingPaper/></div>
        <div class="column notes"><Notebook/></div>
      </div>
    </main>
    if @shows_shelf { <ShelfDialog on.close={@shows_shelf = false}/> }
    if @shows_help { <HelpDialog on.close={@shows_help = false}/> }
    <dialog.ConfirmDialog/>
    <toasts.ToastList/>
    <tooltips.Tooltips/>
  </div>
}
