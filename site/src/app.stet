// Who Is Really Running: rank children on moving walkways by how fast they'd run on solid floor.
import widgets/dialog
import widgets/toasts
import widgets/tooltips
import ./boarding { Arrival }
import ./commands
import ./game
import ./hall { Hall }
import ./help { Help }
import ./journal
import ./layout { Layout }
import ./meter { Meter }
import ./more_below { MoreBelow }
import ./my_flights { MyFlights }
import ./open_at_top { OpenAtTop }
import ./paint/measures
import ./picking { Picking, Racing }
import ./progress { Progress }
import ./result { Result }
import ./saving
import ./second_look { SecondLook }
import ./toolbar { Toolbar }

// The player's races are erased only after they've said yes.
claim before game.forget() { dialog.confirm returned true }

// Nothing else writes to what's saved, apart from an answer and handing in a boarding pass.
claim never uses Storage.set except [game.forget, game.stop_belts, game.new_trip]

// Short of forgetting, saved flights change only by taking an answer, as the belts are stopped.
claim never uses Storage.set except [game.forget, saving.change_journal, saving.log_answer]
claim never uses saving.log_answer except [game.stop_belts]

// The meter gets a flight's answer only if it counted.
claim before saving.tell_meter(flown) { saving.log_answer(round: flown) returned :counted(_) }
claim never uses journal.Journal.record_flown except [saving.tell_meter]

view Page() {
  <div
    class="terminal"
    style.--widest-aspect="{measures.full_width / measures.height}"
    on.keydown={commands.hear_key(event)}
  >
    <header id="top">
      <hgroup>
        <h1>"Who Is " <em>"Really"</em> " Running"</h1>
        if game.journey.date is some(date) {
          <p class="flight">"Flight of " <time>"{date}"</time></p>
        }
      </hgroup>
      <Progress class="trip" journey={game.journey} is_in_race={game.stage is :watching | :racing}/>
      <Toolbar/>
    </header>
    <Layout is_replay={game.stage == :replaying}>
      <Hall/>
      <div class="side">
        match game.stage {
          :watching => <Picking/>
          :racing => <Racing/>
          :finished => <Result race={game.race} ranking={game.ranking} trap_for={game.trap_for}/>
          :replaying => <SecondLook race={game.race}/>
          :boarding => <Arrival pass={game.pass}/>
        }
        <Meter found={game.found}/>
        <MoreBelow/>
      </div>
    </Layout>
    <OpenAtTop/>
    if commands.shows_help { <Help on.close={commands.show_help(false)}/> }
    if commands.shows_log { <MyFlights on.close={commands.show_log(false)}/> }
    <dialog.ConfirmDialog/>
    <toasts.ToastList/>
    <tooltips.Tooltips/>
  </div>
}
