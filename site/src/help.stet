// The dialog that explains the game.
import widgets/dialog
import widgets/shortcuts
import ./commands { shortcut_list }
import ./estimate { most_rounds }
import ./game
import ./logbook { log_length }
import ./ranking { pair_points, winner_points }

pub view Help(on.close) {
  action ask_to_forget() {
    skip if running

    detail = "Your flights will be erased. Your score, your best trip and the measure of your eye will all start over."
    if await dialog.confirm(
      "Forget your races?",
      detail: detail,
      accept: "Forget",
      is_destructive: true,
    ) {
      game.forget()
      await on.close()
    }
  }

  <dialog.Dialog class="help" aria-label="How to play" on.close={on.close()}>
    <h2 tabindex="-1" autofocus>"How to play"</h2>
    <p>
      "Four children run on four moving walkways, and you watch from a fifth. Tap them in order, "
      "from fastest to slowest, by how they’d run on solid floor. Direction doesn’t count. "
      "Anyone who leaves one side of the picture comes back at the other."
    </p>
    <p>
      "While you decide, their legs are hidden and their heads all bob alike, so there’s just one clue: "
      <strong>"how fast each child passes the arrows on her own belt."</strong>
    </p>
    <p>
      "You get {winner_points} points for the winner, and {pair_points} for each pair in the right "
      "order. From your last {most_rounds} races, the page works out how much of a belt’s motion you "
      "subtract, and sets traps to match. Your races stay in this browser."
    </p>
    <p>
      <strong>"Today’s flight"</strong>
      " is eight races that are the same for everyone, so you can compare scores with friends. "
      "Only your first answer to each counts, and your trip waits meanwhile. "
      <strong>"My flights"</strong>
      " keeps your latest {log_length}. Forgetting your races erases them, and lets you fly a date again."
    </p>
    <shortcuts.Sheet commands={shortcut_list} class="keys wide-only"/>
    <div class="actions">
      <button on.click={ask_to_forget()}>"Forget my races"</button>
      <button class="primary" on.click={on.close()}>"Back to the race"</button>
    </div>
  </dialog.Dialog>
}
