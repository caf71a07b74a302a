// The first screen, where a shift is chosen.
import router
import storage
import ../desk
import ../saves
import ../scores
import ../timetable { Duty, Seed, Traffic }
import ../words { clock_time }
import ./guide { Guide }
import ./map { LineMap }

pub view Welcome() {
  <main>
    <LineMap railroad={desk.shift.railroad} phase={desk.phase}/>
    <div class="stack pitch">
      <h2>"One track. Trains from both ends."</h2>
      <p>
        "You're the dispatcher. Each passing siding holds six cars, and some of today's freights "
        "are longer than that. When two of those meet, they can only get by in pieces, and the "
        "passenger trains keep coming."
      </p>
      <SavedShift/>
      <button on.click={desk.begin(:lesson)}>"Learn how, step by step"</button>
      <SignOn/>
    </div>
    <div class="guide"><Guide/></div>
  </main>
}

view SavedShift() {
  live other_tabs = storage.watch(saves.key, on.outside_change: saves.look())

  task look { saves.look() }

  match saves.found {
    :nothing => {}
    :unreadable => <p class="alert warning" role="status">"The saved shift couldn't be read."</p>
    :shift(duty, attempt) => <button class="offer" on.click={desk.go_on()}>
      if attempt.is_over() {
        "See the last report"
      } else {
        "Go on with {duty.title()}, {clock_time(attempt.history.shift.now)}"
      }
    </button>
  }
}

view SignOn() {
  var traffic = Traffic.from_name(router.query("traffic") else "") else Traffic.quiet
  var seed: Seed? = linked_seed() else random_seed()
  live duty = @seed.map(number => Duty { traffic: @traffic, seed: number })
  live best = @duty.map(chosen => scores.best(chosen)) else 0

  <form class="card stack" on.submit={desk.begin(:shift(@duty else return))}>
    <div class="segmented" role="group" aria-label="Traffic">
      for choice in Traffic.all {
        <button type="button" aria-pressed={choice == @traffic} on.click={@traffic = choice}>
          {choice.title}
        </button>
      }
    </div>
    <div class="seed">
      <label>"Timetable number" <input inputmode="numeric" value={edit @seed}/></label>
      <button type="button" on.click={@seed = random_seed()}>"Shuffle"</button>
    </div>
    <small class="muted outlook">
      "{2 * @traffic.rounds} trains. "
      if @best > 0 { "Your best is {@best} points." } else { "Same number, same trains." }
    </small>
    <button class="primary" disabled={@duty is none}>"Start the shift"</button>
  </form>
}

fn linked_seed() -> Seed? { Seed.of(try router.query("timetable")?.to_int()) }

fn random_seed() -> Seed { 1 + Random.below(9999) }
