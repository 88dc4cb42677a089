import widgets/toasts
import ./views/bench { Bench }
import ./views/controls { Controls }

view Page() {
  <div class="page dark">
    <header><h1>"Four Terminals, " <em>"One Sealed Tin"</em></h1></header>
    <main>
      <section class="column" aria-label="The bench"><Bench/><Controls/></section>
    </main>
    <toasts.ToastList/>
  </div>
}
