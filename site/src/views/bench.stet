// The picture of the workbench.
import ../session
import ./instruments { Battery, Meter }
import ./layout { bench_height, plan_top, plan_width }
import ./tin { Lid, Posts, Tray }

pub view Bench() {
  <svg viewBox="0 0 {plan_width} {bench_height}" role="img" aria-label="The tin, hooked up {session.hooked.label()}">
    <Battery/>
    <Meter shown={session.meter}/>
    <g transform="translate(0 {plan_top})">
      <Tray/>
      <Lid tin={session.tin} batch={session.entry.batch}/>
      <Posts/>
    </g>
  </svg>
}
