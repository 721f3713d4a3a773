// What the figures take for granted, so that the family can judge how far to trust them.
import locale
import messages
import ./market { longest_log }
import ./numbers { metres }
import ./trunk { bark_mm, stump_height, taper_mm_per_metre }

table Say                                   | text: Literal? {
  title                                     | `How this is worked out`
  shape(bark: Int, taper: Text, stump: Int) | `Girth gives the trunk's width. The bark takes {bark} cm off that, and the trunk narrows by {taper} cm for each metre above your chest. The stump is {stump} cm high.`
  logs(longest: Text)                       | `Every way of sawing it is weighed, in steps of 10 cm, with logs of up to {longest} m. Each log is graded and measured by its narrow end, and priced down to the thousand rupiah. Branches and firewood are extra.`
  spare                                     | `If a buyer wants a spare, each log is sawn that much longer, at its top, and its narrow end is measured there. The spare adds nothing to its volume, price or hauling.`
  growth                                    | `A tree's growth is what it would bring after thickening at its pace, less what it brings today. Prices are taken to stay as they are, and rot not to spread.`
  caution                                   | `These are estimates. A tape can't see a hollow heart, so knock on each trunk, and measure the logs again with the buyer. Ask at the village office what papers you need to move them.`
  privacy                                   | `What you enter stays in this browser, and is sent to nobody.`
}

Say is translated

pub view Method() {
  live taper = locale.number(F64(taper_mm_per_metre) / 10.0)

  <footer class="method">
    <p>{say(:caution)}</p>
    <details class="screen-only">
      <summary>{say(:title)}</summary>
      <p>{say(:shape(bark_mm / 10, @taper, stump_height * 10))}</p>
      <p>{say(:logs(metres(longest_log)))}</p>
      <p>{say(:spare)}</p>
      <p>{say(:growth)}</p>
      <p>{say(:privacy)}</p>
    </details>
  </footer>
}
