// The hems, borders and terry along one towel, drawn to scale off the loom.
import ../rules/allowances { Allowances }
import ../rules/bands { bands }
import ../rules/towel { Towel }
import ../words/figures

pub view BandStrip(towel: Towel, mill: Allowances) {
  live woven = bands(towel, mill).filter(band => band.picks > 0)

  <section class="panel strip">
    <h3>"Along one towel, to scale off the loom"</h3>
    // The drawing's width is in micrometers.
    <svg
      viewBox="0 0 {@woven.sum(band => band.length)} 10"
      preserveAspectRatio="none"
      aria-hidden="true"
    >
      for i, band in @woven key i {
        <rect
          class="band-{band.part.name}"
          x={@woven[..i].sum(before => before.length)}
          width={band.length}
          height="10"
        />
      }
    </svg>
    <ol aria-label="From the first pick to the last">
      for i, band in @woven key i {
        <li class="band-{band.part.name}">
          <small>"{band.part.label}, {figures.centimeters(band.length)} cm"</small>" "
          <span>
            <strong>{band.picks.with_commas()}</strong>
            " {if band.picks == 1 { "pick" } else { "picks" }} of "
            {figures.yarn_text(towel.yarn(band.part.role))}
          </span>
        </li>
      }
    </ol>
  </section>
}
