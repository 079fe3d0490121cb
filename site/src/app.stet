// An entry form for a school's crystal contest, which checks that the crystal's weight is possible.
import ./desk
import ./views/timeline { Timeline }

view Page() {
  <main class="flow">
    <h1>"Crystal Contest Entry"</h1>
    if desk.diary.entries.is_empty() {
      <button on.click={desk.open_example()}>"Explore an example"</button>
    }
    <Timeline/>
  </main>
}
