// Compares a client's travel diary with her tickets and stamps, and counts her days.
import widgets/tooltips
import ./desk
import ./views/summary { Summary }
import ./views/timeline { Timeline }
import ./wording

view Page() {
  <main>
    <header class="client">
      <h1>{desk.file.client}</h1>
      <p id="question">"Are there {wording.question(desk.file.rule)}?"</p>
    </header>
    <div class="sheet"><Summary/></div>
    <Timeline/>
    <tooltips.Tooltips/>
  </main>
}
