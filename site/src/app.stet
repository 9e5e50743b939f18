// Who Is Really Running: rank children on moving walkways by how fast they'd run on solid floor.
import widgets/toasts
import ./boarding { TripLog }
import ./game
import ./hall { Hall }
import ./meter { Meter }
import ./picking { Picking, Racing }
import ./progress { Progress }
import ./result { Result }
import ./second_look { SecondLook }

view Page() {
  <div class="terminal">
    <header>
      <h1>"Who Is " <em>"Really"</em> " Running"</h1>
      <Progress
        class="trip"
        journal={game.progress}
        is_in_race={game.stage is :watching | :racing}
      />
    </header>
    <main>
      <Hall/>
      <div class="side">
        match game.stage {
          :watching => <Picking/>
          :racing => <Racing/>
          :finished => <Result
            race={game.race}
            ranking={game.ranking}
            trap_for={game.setting.trap_for}
          />
          :replaying => <SecondLook race={game.race}/>
          :boarding => <TripLog journal={game.progress} found={game.found}/>
        }
        <Meter found={game.found}/>
      </div>
    </main>
    <toasts.ToastList/>
  </div>
}
