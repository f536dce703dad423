// A share that can still change, beside the most that it could become.
import ../../share/plans { Plan }
import ./wording { money }

pub view Price(label: Str, share: Int, at_most: Int, plan: Plan) {
  <dl class="price">
    <div><dt>{label}</dt><dd>{money(share, plan)}</dd></div>
    <div><dt>"At most"</dt><dd>{money(at_most, plan)}</dd></div>
  </dl>
  <small class="muted">
    "Your share falls as others join. If they all dropped out, you'd pay {money(at_most, plan)}, and never more."
  </small>
}
