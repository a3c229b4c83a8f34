// The title, the census and the key to the colors, in the top left corner.
import ./census { Census, band_count }
import ./plumage

pub view Readout(census: Census) {
  <section class="readout panel" aria-label="The migration">
    <h1>"Your Turn in Front"</h1>
    <p class="muted">"{census.birds.with_commas()} ibises, sharing the work"</p>
    <Strengths bands={census.bands}/>
    <dl class="census">
      <div><dt>"In a wake"</dt><dd>"{census.percent_in_wakes}%"</dd></div>
      <div><dt>"Longest"</dt><dd>"{census.longest_line}"</dd></div>
      <div><dt>"Shirkers"</dt><dd>"{census.shirkers}"</dd></div>
      <div><dt>"Refusals"</dt><dd>"{census.refusals}"</dd></div>
      <div><dt>"Cleared"</dt><dd>"{census.names_cleared}"</dd></div>
    </dl>
    <ul class="key">
      <li class="offer">"offers a swap"</li>
      <li class="shirker">"shirks"</li>
      <li class="refusal">"refuses"</li>
      <li class="owing">"owes a turn"</li>
      <li class="hearer">"has heard"</li>
    </ul>
  </section>
}

// A bar for each band of strength, in the tint of its birds. Square roots let a few birds show.
view Strengths(bands: List<Int>) {
  <figure class="strengths">
    <div role="img" aria-label="How many birds have each amount of strength left">
      tallest = F64(max(bands.max() else 0, 1))
      for band, count in bands key band {
        color = plumage.tint((F32(band) + 0.5) / F32(band_count)).to_srgb() * 255
        <span
          style.height="{(F64(count) / tallest).sqrt() * 100.0}%"
          style.background-color="rgb({color.r} {color.g} {color.b})"
        ></span>
      }
    </div>
    <figcaption><span>"spent"</span><span>"strength left"</span><span>"fresh"</span></figcaption>
  </figure>
}
