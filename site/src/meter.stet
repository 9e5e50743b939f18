// The panel that shows how much of a belt's motion the player seems to subtract.
import ./estimate { Estimate, least_rounds, shares }

fn finding(found: Estimate) -> Text {
  match found.reading() {
    :too_early => "{(least_rounds - found.round_count).with_noun("more race", "more races")} to measure your eye"
    :unclear => "No clear pattern yet"
    else => "You subtract about {found.share}% of a belt"
  }
}

fn advice(found: Estimate) -> Str {
  match found.reading() {
    :too_early => "Your rankings will show how much of a belt’s motion you really subtract."
    :unclear => "Try watching how fast each child passes the arrows on her own belt."
    :undecided => "Your races don’t yet show whether the belts fool you."
    :too_little =>
      "The rest you mistake for running, so expect races where a belt flatters someone."
    :about_right => "The belts hardly fool you, so expect close races."
    :too_much => "You overcorrect, so expect races where the winner has a belt behind her."
  }
}

pub view Meter(found: Estimate) {
  <section class="panel meter" aria-label="Your eye">
    <div class="heading">
      <h2>{finding(found)}</h2>
      if found.is_known() {
        <small class="range quiet">"likely {found.low}–{found.high}%"</small>
      }
    </div>
    <Chances found={found}/>
    <p class="quiet">{advice(found)}</p>
  </section>
}

// There's a bar for each share, which is as tall as that share is likely.
view Chances(found: Estimate) {
  // While no share stands out, the bars stay low.
  live tallest = max(found.chances.max() else 0.0, 0.15)

  <div class="chances" role="img" aria-label="How likely each share is, from 0 to 150%">
    for index, share in shares key share {
      <span
        class="bar"
        class.likely={found.is_known() and found.low <= share <= found.high}
        class.exact={share == 100}
        data-share="{share}"
        style.--height="{(100.0 * found.chances[index] / @tallest).to_int_clamped(0, 100)}%"
      ></span>
    }
    <small class="none">"0%"</small>
    <small class="half">"50%"</small>
    <small class="all">"100% is exact"</small>
    <small class="over">"150%"</small>
  </div>
}
