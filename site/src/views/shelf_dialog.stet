// The shelf, from which any tin can be taken down.
import widgets/dialog
import ../rules/shelf { Tin }
import ../session
import ../session/saving
import ../session/tins
import ./labels { enamel }

pub view ShelfDialog(on.close) {
  <dialog.Dialog aria-label="The shelf" class="shelf" on.close={on.close()}>
    <header>
      <h2>"The shelf"</h2>
      <button class="ghost" on.click={on.close()}>"Close"</button>
    </header>
    <ul>
      for tin in Tin.all {
        <ShelvedTin
          tin={tin}
          on.choose={
            tins.choose(tin)
            on.close()
          }
        />
      }
    </ul>
  </dialog.Dialog>
}

view ShelvedTin(tin: Tin, on.choose) {
  stars = saving.best_stars(tin)

  <li>
    <button
      class="plain tin"
      style.background-color={enamel(tin)}
      aria-current={tin == session.tin}
      autofocus={tin == session.tin}
      on.click={on.choose()}
    >
      <span style.color={enamel(tin)}>{tin.title}</span>
    </button>
    <div class="edge">
      <span>"№ {tin.number()} · {tin.stock().count.with_noun("part", "parts")}"</span>
      <span class="best" role="img" aria-label="{stars} of 3 stars">
        {"★".repeat(stars) + "☆".repeat(3 - stars)}
      </span>
    </div>
  </li>
}
