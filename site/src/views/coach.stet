// The lesson's advice.
import ../desk
import ../lesson

pub view Coach() {
  task keep_the_ring_in_sight {
    restart on desk.wanted

    if desk.wanted is not none { Window.scroll_into_view("marker") }
  }

  <section class="card stack coach" aria-label="Lesson">
    <h2>"The double saw-by"</h2>
    <progress aria-label="Steps done" value={desk.steps_done} max={lesson.steps.size}></progress>
    <p class="advice" aria-live="polite">
      if desk.next_step is some(step) {
        {step.advice}
      } else {
        "They're past, and both are whole. Now it's up to you: signal each one to its tunnel."
      }
    </p>
    if desk.next_step is not none {
      <button aria-disabled={desk.wanted is none} on.click={desk.give(desk.wanted else return)}>
        if desk.wanted is none { "The trains are moving…" } else { "Do it for me" }
      </button>
    }
  </section>
}
