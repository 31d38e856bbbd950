// The list of studies.
import ./studies { Study }
import ./studio
import ./timeline

fn watch(study: Study) {
  studio.show_study(study)
  timeline.play_from_start()

  // On a phone, the list is a long way below the peach.
  Window.scroll_into_view("peach")
}

pub view Gallery() {
  <section>
    <h2>"Watch a study"</h2>
    for study in Study.all {
      <button
        class="plain"
        aria-label={study.title}
        aria-pressed={studio.study == study}
        on.click={watch(study)}
      >
        {study.title}
        <small>{study.note}</small>
      </button>
    }
    <p>"Paint over it, or Undo to return to yours."</p>
  </section>
}
