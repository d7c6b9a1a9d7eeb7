import ../game
import ../rules/guests { Occasion }

pub view Menu() {
  <section class="menu" aria-label="Choose a night">
    <h2>"Too many cars. Not enough lot."</h2>
    <p>
      "Some of them will have to be blocked in. Listen to what each guest says, guess who'll leave first, and keep those cars in front."
    </p>
    for occasion in Occasion.all {
      <button class="plain occasion" aria-label={occasion.title} on.click={game.start(occasion)}>
        <strong>{occasion.title}</strong>
        <small>
          "{occasion.early + occasion.late} cars, {occasion.layout.stall_count()} stalls"
        </small>
      </button>
    }
    <label>
      <input type="checkbox" checked={game.shows_times} on.change={game.set_shows_times(checked)}/>
      "Tell me what each remark means"
    </label>
  </section>
}
