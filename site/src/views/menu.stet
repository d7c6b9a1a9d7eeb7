// The choice of nights, which is shown while the valets work one by themselves.
import ../game
import ../rules/guests { Occasion }
import ../saved
import ./results { Stars }

pub view Menu() {
  <section class="menu" aria-label="Choose a night">
    <h2>"Too many cars. Not enough lot."</h2>
    <p>
      "Some will have to be blocked in. Listen to what each guest says, guess who'll leave first, and keep those cars in front."
    </p>
    <blockquote>"“We only have the babysitter until nine.”"</blockquote>
    <h3>"Choose a night"</h3>
    for occasion in Occasion.all { <NightButton occasion={occasion}/> }
    <label>
      <input
        type="checkbox"
        checked={saved.shows_times}
        on.change={saved.set_shows_times(checked)}
      />
      "Tell me what each remark means"
    </label>
  </section>
}

view NightButton(occasion: Occasion) {
  <button class="plain occasion" aria-label={occasion.title} on.click={game.start(occasion)}>
    <span>
      <strong>{occasion.title}</strong>
      <small>"{occasion.early + occasion.late} cars, {occasion.layout.stall_count()} stalls"</small>
    </span>
    if saved.best_at(occasion) is some(best) {
      <span class="best"><Stars count={best.stars}/>"Best ${best.dollars}"</span>
    }
  </button>
}
