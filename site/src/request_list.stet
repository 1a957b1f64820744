// The neighbors' requests, beside a forecast or a harvest.
import ./apple_view { AppleIcon }
import ./harvest { Summer }
import ./lore
import ./requests { Request }
import ./words

pub view RequestList(requests: List<Request>, summer: Summer, is_picked: Bool) {
  if requests.is_empty() { return }

  <section class="requests">
    <h4>"Requests from the neighbors"</h4>
    <ul>
      for request in requests {
        is_filled = request.is_filled_by(summer)
        <li data-health={if is_filled { "fruiting" } else { "plain" }}>
          <AppleIcon variety={request.variety}/>
          <span class="asked">
            <b>{request.variety.label}</b>
            <small>" for {words.in_sentence(lore.giver(request.variety))} "</small>
          </span>
          <span class="outcome">
            <b>{words.tally(request, summer)}</b>
            <small>" {outcome(is_filled, is_picked)}"</small>
          </span>
        </li>
      }
    </ul>
  </section>
}

table outcome(is_filled: Bool, is_picked: Bool) -> Str {
  true  | false => "will be filled"
  false | false => "will fall short"
  true  | true  => "filled, for a favor"
  false | true  => "missed"
}
